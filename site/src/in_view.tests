// Whatever the player asks the page for has to appear on the screen, whatever its shape.
import test_tabs { css, wait }
import ./playing { award_stars, count_of, cross_out, give, question_of }
import ./screens { Screen, open_screen, resized }

with test_tabs

fn expect_on_screen(screen: Screen, targets: [Str]) {
  for target in targets { expect screen.shows(screen.tab.bounding_box(target)) }
}

test "on an upright tablet, a count, a hint and a trial are on the screen with every wrestler" {
  set_time_limit(120s)
  tablet = open_screen("title_night-3", each((768, 1024), (820, 1100)))
  tab = tablet.tab
  cross_out(tab, 0, "Twister")
  tab.click("Puma or Volcano?")
  tab.press("c")
  expect count_of(tab) == "2 mistakes so far."
  expect_on_screen(tablet, [css(".count"), "Check", "Hint", "What if"])
  tablet.expect_whole_ring()
  tab.press("h")
  expect_on_screen(tablet, [css(".hint p"), "Erase it"])
  tablet.expect_whole_ring()
  tab.press("i")
  give(tab, 36, "Condor")
  expect question_of(tab) == "What if Paola uses Condor?"
  expect_on_screen(tablet, [css(".supposition"), "Keep", "Drop", "Rule it out"])
  tablet.expect_whole_ring()
}

test "on a phone that's on its side, C and H each bring their words on the screen" {
  set_time_limit(120s)
  phone = open_screen("title_night-3", (844, 390))
  (key, words) = each(("c", ".count"), ("h", ".hint p"))
  phone.tab.press(key)
  expect_on_screen(phone, [css(words)])
}

// Phones either way up, small windows, tablets either way up, laptops and a monitor on its side.
const sizes = [
  (320, 480), (360, 640), (568, 320), (640, 360), (844, 390), (700, 760), (768, 1024), (820, 1100),
  (1000, 1024), (1024, 1366), (1024, 768), (1280, 400), (1280, 800), (1200, 1920),
]

test "on any screen, scrolled either way, asking by key or button brings the words into view" {
  set_time_limit(600s)

  // The next hint is then the longest that's known, and the standing takes two lines.
  tab = open_screen("title_night-39", (1280, 800)).tab
  award_stars(tab, 99)
  for _ in 0..27 { tab.press("h") }
  is_by_key = each(true, false)
  for size in sizes {
    screen = resized(tab, size)
    for scroll in [-3000.0, 3000.0] {
      for (key, button) in [("c", "Check"), ("h", "Hint"), ("h", "Why?"), ("i", "What if")] {
        tab.scroll_by(css("h1"), 0.0, scroll)
        wait(1s)
        if is_by_key { tab.press(key) } else { tab.click(button) }
        expect tab.count(css(".count, .hint, .supposition")) == 1
        if screen.width >= 768 and screen.height >= 1024 { screen.expect_whole_ring() }
        screen.expect_readable_words()
      }

      tab.press("d")
    }
  }
}
