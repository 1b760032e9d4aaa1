// Whatever the player asks the page for has to appear on the screen, whatever its shape.
import test_tabs { css, wait }
import ./phone { Phone, is_inside, open_phone }
import ./playing { award_stars, count_of, cross_out, give, question_of }

with test_tabs

fn expect_on_screen(device: Phone, targets: [Str]) {
  for target in targets { expect device.has_on_screen(device.tab.bounding_box(target)) }
}

test "on an upright tablet, a count, a hint and a trial are on the screen with every wrestler" {
  set_time_limit(120s)
  tablet = open_phone("title_night-3", each((768, 1024), (820, 1100)))
  tab = tablet.tab
  cross_out(tab, 0, "Twister")
  tab.click("Puma or Volcano?")
  tab.press("c")
  expect count_of(tab) == "2 mistakes so far."
  expect_on_screen(tablet, [css(".count"), "Check", "Hint", "What if"])
  tablet.expect_whole_ring()
  tab.press("h")
  expect_on_screen(tablet, [css(".hint p"), "Erase it"])
  tablet.expect_whole_ring()
  tab.press("i")
  give(tab, 36, "Condor")
  expect question_of(tab) == "What if Paola uses Condor?"
  expect_on_screen(tablet, [css(".supposition"), "Keep", "Drop", "Rule it out"])
  tablet.expect_whole_ring()
}

test "on a phone that's on its side, C and H each bring their words on the screen" {
  set_time_limit(120s)
  phone = open_phone("title_night-3", (844, 390))
  (key, words) = each(("c", ".count"), ("h", ".hint p"))
  phone.tab.press(key)
  expect_on_screen(phone, [css(words)])
}
