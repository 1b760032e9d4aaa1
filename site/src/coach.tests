// Checks the work on the first undercard, where Juana is 1, Carmen is 4, Marta is 8 and Sara is 12.
import random
import test_tabs { BrowserTab, css, open_tab, wait }
import ./playing { count_of, give, open_undercard, press_anything, question_of, sheet_of }

with test_tabs

test "C counts the mistakes, leaves the focus where it is, and leaves copying to the browser" {
  tab = open_undercard()
  for key in ["left", "left", "ctrl+c"] { tab.press(key) }
  expect count_of(tab) is none
  tab.press("c")
  expect count_of(tab) == "No mistakes so far."
  for key in ["5", "c", "c"] { tab.press(key) }
  expect count_of(tab) == "1 mistake so far." and tab.is_focused(css("#wrestler-8"))
}

test "a trial puts the count away and gives none, and what's kept is counted like any other work" {
  tab = open_undercard()
  tab.press("c")
  expect count_of(tab) == "No mistakes so far."
  tab.click("What if")
  expect count_of(tab) is none
  tab.click("Drop")
  expect count_of(tab) is none
  tab.click("What if")
  tab.press("c")
  expect count_of(tab) is none
  give(tab, 4, "Lightning")
  tab.press("c")
  expect count_of(tab) is none
  tab.click("Keep")
  expect count_of(tab) is none
  tab.press("c")
  expect count_of(tab) == "1 mistake so far."
}

test "the count goes when Undo or another tab opens a trial, and doesn't come back when it ends" {
  (tab, other) = (open_undercard(), open_undercard())
  for key in ["i", "d", "c", "ctrl+z"] { tab.press(key) }
  expect question_of(tab) is not none and count_of(tab) is none
  tab.click("Redo")
  expect count_of(tab) is none
  tab.press("c")
  for press in ["What if", "Drop"] {
    other.click(press)
    wait(1s)
    expect count_of(tab) is none
  }
}

// The random presses write on just Carmen and one entry. This is for the first undercard.
fn expected_count(tab: BrowserTab) -> Text {
  has_lost_puma = tab.count(css(`#wrestler-4[aria-label*="Puma"]`)) == 0
    and not tab.is_visible("Carmen: no move yet")
  match [has_lost_puma, tab.is_visible("Twister beats Condor")].count(is_wrong => is_wrong) {
    0 => "No mistakes so far."
    1 => "1 mistake so far."
    else => "2 mistakes so far."
  }
}

test "whatever two tabs do, a count shows from C until the sheet next changes, and is right" {
  set_time_limit(120s)
  tabs = [open_undercard(), open_undercard()]
  var rng = random.new(each(1..=3)), are_wanted = [false, false]
  for _ in 0..60 {
    side = rng.below(2)
    before = tabs.map(sheet_of)
    press = rng.below(6)
    match press {
      0 | 1 => tabs[side].press("c")
      2 => tabs[side].press_in(css("#wrestler-4"), "w")
      else => press_anything(tabs[side], edit rng)
    }

    wait(100ms)
    if press < 2 {
      expect tabs.map(sheet_of) == before
      are_wanted[side] = true
    }

    for i, tab in tabs {
      if sheet_of(tab) != before[i] { are_wanted[i] = false }
      expect (count_of(tab) is not none) == are_wanted[i]
      if are_wanted[i] and tab.address() == "/?match=undercard-1" {
        expect count_of(tab) == expected_count(tab)
      }
    }
  }
}
