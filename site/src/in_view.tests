// Whatever the player asks the page for has to appear on the screen, whatever its shape.
import test_tabs { css, wait }
import ./phone { Phone, is_inside, open_phone }
import ./playing { award_stars, count_of, cross_out, give, question_of }

with test_tabs

fn expect_on_screen(device: Phone, targets: [Str]) {
  for target in targets { expect device.has_on_screen(device.tab.bounding_box(target)) }
}

test "on an upright tablet, a count, a hint and a trial are on the screen with every wrestler" {
  set_time_limit(120s)
  tablet = open_phone("title_night-3", each((768, 1024), (820, 1100)))
  tab = tablet.tab
  cross_out(tab, 0, "Twister")
  tab.click("Puma or Volcano?")
  tab.press("c")
  expect count_of(tab) == "2 mistakes so far."
  expect_on_screen(tablet, [css(".count"), "Check", "Hint", "What if"])
  tablet.expect_whole_ring()
  tab.press("h")
  expect_on_screen(tablet, [css(".hint p"), "Erase it"])
  tablet.expect_whole_ring()
  tab.press("i")
  give(tab, 36, "Condor")
  expect question_of(tab) == "What if Paola uses Condor?"
  expect_on_screen(tablet, [css(".supposition"), "Keep", "Drop", "Rule it out"])
  tablet.expect_whole_ring()
}

test "on a phone that's on its side, C and H each bring their words on the screen" {
  set_time_limit(120s)
  phone = open_phone("title_night-3", (844, 390))
  (key, words) = each(("c", ".count"), ("h", ".hint p"))
  phone.tab.press(key)
  expect_on_screen(phone, [css(words)])
}

// The words are whole on the screen, or else their box is, and scrolls to their end.
fn expect_words_in_view(device: Phone) {
  tab = device.tab
  for box in tab.bounding_boxes(css(".count, .supposition, .hint .lines, .ringside button")) {
    expect device.has_on_screen(box)
  }

  if tab.count(css(".hint")) == 0 { return }
  box = tab.bounding_box(css(".hint .lines"))
  lines = tab.bounding_boxes(css(".hint p"))
  expect lines[0].y >= box.y
  if lines.all(line => is_inside(line, box)) { return }
  expect box.height >= 48.0
  tab.scroll_by(css(".hint .lines"), 0.0, lines.sum(line => line.height + 8.0) - box.height)
  wait(1s)
  last = tab.bounding_box(css(".hint p:last-child"))
  expect last.y + last.height <= box.y + box.height + 1.0
}

// Phones either way up, small windows, tablets either way up, laptops and a monitor on its side.
const sizes = [
  (320, 480), (360, 640), (568, 320), (640, 360), (844, 390), (700, 760), (768, 1024), (820, 1100),
  (1000, 1024), (1024, 1366), (1024, 768), (1280, 400), (1280, 800), (1200, 1920),
]

test "on any screen, scrolled either way, asking by key or button brings the words into view" {
  set_time_limit(600s)

  // The next hint is then the longest that's known, and the standing takes two lines.
  tab = open_phone("title_night-39", (1280, 800)).tab
  award_stars(tab, 99)
  for _ in 0..27 { tab.press("h") }
  is_by_key = each(true, false)
  for (width, height) in sizes {
    tab.resize(width, height)
    device = Phone { tab, width, height }
    for scroll in [-3000.0, 3000.0] {
      for (key, button) in [("c", "Check"), ("h", "Hint"), ("h", "Why?"), ("i", "What if")] {
        tab.scroll_by(css("h1"), 0.0, scroll)
        wait(1s)
        if is_by_key { tab.press(key) } else { tab.click(button) }
        expect tab.count(css(".count, .hint, .supposition")) == 1
        if width >= 768 and height >= 1024 { device.expect_whole_ring() }
        expect_words_in_view(device)
      }

      tab.press("d")
    }
  }
}
