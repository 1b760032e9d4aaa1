import test_tabs { css, open_tab, wait }
import ./playing { give, label_of, open_match, open_undercard }

with test_tabs

test "a first visit opens the first warm-up, and so does an address that names no match" {
  tab = open_tab(each("/", "/?match=undercard-0"))
  expect tab.count(css(".wrestler")) == 7 and tab.address() == "/?match=warm_up-1"
  expect tab.is_disabled("Previous match")
}

test "each level has its own ring, and remembers which match it was on" {
  tab = open_tab("/")
  tab.click("Title night")
  tab.click("Next match")
  expect tab.count(css(".wrestler")) == 37 and tab.is_visible("No. 2")
  tab.click("Main event")
  expect tab.count(css(".wrestler")) == 19 and tab.is_visible("No. 1")
  tab.click("Title night")
  expect tab.address() == "/?match=title_night-2"
  tab.back()
  expect tab.count(css(".wrestler")) == 19
}

test "a tab on another match leaves this one alone" {
  (one, other) = (open_undercard(), open_tab("/?match=undercard-2"))
  give(one, 4, "Puma")
  other.click("Next match")
  wait(1s)
  expect one.is_visible("No. 1") and label_of(one, 4) == "Carmen: Puma"
  expect not one.is_disabled("Undo")
}

test "matches that are opened in other tabs move the player's places, and leave this tab alone" {
  set_time_limit(120s)
  first = open_undercard()
  give(first, 4, "Puma")
  for code in ["undercard-7", "main_event-5"] { _ = open_match(code) }
  wait(1s)
  expect first.address() == "/?match=undercard-1" and label_of(first, 4) == "Carmen: Puma"
  expect first.is_enabled("Undo")

  fourth = open_tab("/")
  expect fourth.address() == "/?match=main_event-5"
  fourth.click("Undercard")
  expect fourth.is_visible("No. 7")
  for _ in 0..6 { fourth.click("Previous match") }
  expect label_of(fourth, 4) == "Carmen: Puma"
}
