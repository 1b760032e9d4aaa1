// Asks for hints, and then for counts of mistakes. Most of it is on the first undercard, where
// Juana is 1, Carmen is 4, Marta is 8 and Sara is 12.
import random
import test_tabs { BrowserTab, css, open_tab, wait }
import ./chart { pairings }
import ./levels { Billing }
import ./playing {
  count_of, cross_out, entry, fill_chart, fill_ring, give, is_wave_playing, label_of, open_match,
  open_undercard, pick, press_anything, question_of, sheet_of,
}
import ./setter { set_puzzle }

with test_tabs

test "a hint says where to look, then why, and is then written in as a step that can be undone" {
  tab = open_undercard()
  tab.click("Hint")
  expect tab.texts(css(".hint p"))
    == ["The arrow between Puma and Twister follows from what’s marked in pink."]
  expect tab.texts(css(".name-tag")) == ["Benita", "Dina"]
  expect tab.attribute(css(".bout.marked"), "aria-label") == "Dina beats Benita"
  expect tab.attribute(css(".entry.marked"), "aria-label") == "Puma or Twister?"
  tab.click("Why?")
  expect tab.texts(css(".hint p"))
    == ["Dina beats Benita, and that’s Twister against Puma.", "So Twister beats Puma."]
  tab.click("Write it in")
  expect tab.is_visible("Twister beats Puma") and tab.count(css(".marked")) == 0
  tab.click("Undo")
  expect tab.is_visible("Puma or Twister?") and tab.is_visible("Hint")
}

test "a hint goes when the player closes it, writes something or changes match" {
  tab = open_undercard()
  for press in ["Close the hint", "Condor or Twister?", "Warm-up"] {
    tab.click("Hint")
    expect tab.count(css(".hint")) == 1
    tab.click(press)
    expect tab.count(css(".hint")) == 0 and tab.count(css(".marked")) == 0
  }
}

test "a hint that a change has put away stays away when the change is taken back" {
  tab = open_undercard()
  for press in ["Hint", "Why?", "Condor or Twister?", "Undo"] { tab.click(press) }
  expect tab.count(css(".hint")) == 0
  tab.press("h")
  expect tab.is_visible("Why?") and tab.is_visible("Puma or Twister?")
}

test "a hint shows from when it's asked for until the sheet next changes, and at no other time" {
  set_time_limit(120s)
  tab = open_undercard()
  var rng = random.new(each(1..=3)), is_wanted = false
  for _ in 0..50 {
    if not is_wanted and rng.below(4) == 0 {
      tab.click("Hint")
      is_wanted = true
    } else {
      before = sheet_of(tab)
      press_anything(tab, edit rng)
      if sheet_of(tab) != before { is_wanted = false }
    }

    expect tab.is_visible(css(".hint")) == is_wanted and tab.is_visible(css(".marked")) == is_wanted
  }
}

test "a hint points out a mistake before anything else" {
  tab = open_undercard()
  give(tab, 1, "Puma")
  tab.press("h")
  expect tab.texts(css(".hint p")) == ["Juana’s move isn’t right."]
  tab.click("Erase it")
  expect label_of(tab, 1) == "Juana: no move yet, 2 wins"
  tab.click("Cross out Lightning")
  tab.click("Hint")
  expect tab.texts(css(".hint p")) == ["Juana’s real move has been crossed out."]
}

test "a mistake in the largest ring's last corner is pointed out, and only that is erased" {
  tab = open_match("title_night-1")
  give(tab, 0, "Lightning")
  give(tab, 36, "Puma")
  tab.click("Hint")
  expect tab.texts(css(".hint p")) == ["Paola’s move isn’t right."]
  expect tab.count(css(".wrestler.marked")) == 1 and tab.count(css("#wrestler-36.marked")) == 1
  tab.click("Erase it")
  expect label_of(tab, 36) == "Paola: no move yet, 0 wins"
  expect label_of(tab, 0) == "Rosa: Lightning, 2 wins"
}

test "a wrong arrow is pointed out" {
  tab = open_undercard()
  tab.click("Condor or Puma?")
  tab.click("Hint")
  expect tab.texts(css(".hint p")) == ["The arrow between Condor and Puma isn’t right."]
  tab.click("Erase it")
  expect tab.is_visible("Condor or Puma?")
}

fn press_check(tab: BrowserTab) -> Text? {
  tab.click("Check")
  count_of(tab)
}

test "a fresh sheet has no mistakes, checking it isn't a step, and the count doesn't outlast a visit" {
  tab = open_undercard()
  expect press_check(tab) == "No mistakes so far." and tab.is_disabled("Undo")
  for press in ["Next match", "Previous match"] {
    tab.click(press)
    expect count_of(tab) is none
  }
}

test "a mistake that isn't red is counted, and a change puts the count away until it's asked for" {
  tab = open_undercard()
  give(tab, 4, "Lightning")
  expect press_check(tab) == "1 mistake so far."
  expect tab.count(css(".broken, .marked, .name-tag")) == 0
  for press in ["Puma", "Undo"] {
    tab.click(press)
    expect count_of(tab) is none
  }

  tab.press("c")
  expect count_of(tab) == "1 mistake so far." and tab.is_enabled("Redo")
}

test "wrong crosses, moves and arrows are counted, and a reload keeps them but not the count" {
  tab = open_undercard()
  for move in ["Condor", "Puma"] { cross_out(tab, 4, move) }
  cross_out(tab, 8, "Condor")
  give(tab, 12, "Volcano")
  for other in ["Puma", "Twister"] { tab.click("Condor or {other}?") }
  (sheet, saved) = (sheet_of(tab), tab.stored(:unsent, "progress"))
  expect press_check(tab) == "3 mistakes so far."
  expect saved is not none and tab.stored(:unsent, "progress") == saved
  pick(tab, 1)
  expect count_of(tab) == "3 mistakes so far."
  tab.reload()
  expect count_of(tab) is none and sheet_of(tab) == sheet
  expect press_check(tab) == "3 mistakes so far."
}

test "Check and Hint put each other away, and Hint then starts from its first press" {
  tab = open_undercard()
  give(tab, 4, "Lightning")
  sheet = sheet_of(tab)
  tab.click("Hint")
  expect tab.texts(css(".hint p")) == ["Carmen’s move isn’t right."]
  expect press_check(tab) == "1 mistake so far."
  expect tab.count(css(".hint, .marked, .name-tag")) == 0
  tab.click("Hint")
  expect count_of(tab) is none and sheet_of(tab) == sheet
  expect tab.texts(css(".hint p")) == ["Carmen’s move isn’t right."]
  tab.click("Erase it")
  expect press_check(tab) == "No mistakes so far."
  for press in ["Hint", "Why?", "Check", "Hint", "Why?", "Close the hint"] { tab.click(press) }
  expect count_of(tab) is none and tab.is_visible("Puma or Twister?")
}

test "one wrong arrow is one mistake however much is red, and a solved ring can't be checked" {
  tab = open_undercard()
  fill_chart(tab)
  tab.click("Condor beats Twister")
  fill_ring(tab)
  expect press_check(tab) == "1 mistake so far."
  expect tab.is_visible("4 clues can’t be met as things stand. Look for the red marks.")
  for press in ["Twister beats Condor", "Condor or Twister?"] { tab.click(press) }
  expect is_wave_playing(tab) and tab.is_visible("Undercard ★1")
  tab.press("c")
  expect tab.is_disabled("Check") and count_of(tab) is none
}

test "a count shows in just the tab that asked, and goes when another tab writes" {
  (one, other) = (open_undercard(), open_undercard())
  expect press_check(one) == "No mistakes so far."
  wait(1s)
  expect count_of(other) is none
  give(other, 8, "Volcano")
  wait(1s)
  expect count_of(one) is none and press_check(one) == "1 mistake so far."
}

// Carmen and Marta both use Puma, and no one clue is enough to rule out Lightning for either.
test "Check adds its words to the page and nothing else, whoever is wrong" {
  tab = open_undercard()
  wrong = each(4, 8)
  for wrestler in [4, 8] {
    tab.press_in(css("#wrestler-{wrestler}"), if wrestler == wrong { "3" } else { "2" })
  }

  (screen, elements) = (tab.screen(), tab.count(css(".page *")))
  tab.press("c")
  expect tab.screen().replace("\n1 mistake so far.", "") == screen
  expect tab.count(css(".page *")) == elements + 1 and tab.count(css(".marked")) == 0
}

test "the largest ring can be wrong in every place that isn't given" {
  set_time_limit(120s)
  answer = set_puzzle(Billing { level: :title_night, number: 9999 }).answer
  tab = open_match("title_night-9999")
  for wrestler, move in answer.moves {
    tab.press_in(css("#wrestler-{wrestler}"), "{(Int(move) + 1) % 5 + 1}")
  }

  for pairing in pairings {
    for _ in 0..(if answer.chart.beats(pairing.first, pairing.second) { 2 } else { 1 }) {
      tab.press_in(entry(pairing.first, pairing.second), "enter")
    }
  }

  expect press_check(tab) == "36 mistakes so far."
}

test "C counts the mistakes, leaves the focus where it is, and leaves copying to the browser" {
  tab = open_undercard()
  for key in ["left", "left", "ctrl+c"] { tab.press(key) }
  expect count_of(tab) is none
  tab.press("c")
  expect count_of(tab) == "No mistakes so far."
  for key in ["5", "c", "c"] { tab.press(key) }
  expect count_of(tab) == "1 mistake so far." and tab.is_focused(css("#wrestler-8"))
}

test "a trial puts the count away and gives none, and what's kept is counted like any other work" {
  tab = open_undercard()
  tab.press("c")
  expect count_of(tab) == "No mistakes so far."
  tab.click("What if")
  expect count_of(tab) is none and not tab.is_visible("Check")
  tab.click("Drop")
  expect count_of(tab) is none
  tab.click("What if")
  tab.press("c")
  expect count_of(tab) is none
  give(tab, 4, "Lightning")
  tab.press("c")
  expect count_of(tab) is none
  tab.click("Keep")
  expect count_of(tab) is none
  tab.press("c")
  expect count_of(tab) == "1 mistake so far."
}

test "the count goes when Undo or another tab opens a trial, and doesn't come back when it ends" {
  (tab, other) = (open_undercard(), open_undercard())
  for key in ["i", "d", "c", "ctrl+z"] { tab.press(key) }
  expect question_of(tab) is not none and count_of(tab) is none
  tab.click("Redo")
  expect count_of(tab) is none
  tab.press("c")
  for press in ["What if", "Drop"] {
    other.click(press)
    wait(1s)
    expect count_of(tab) is none
  }
}

// The random presses write on just Carmen and one entry. This is for the first undercard.
fn expected_count(tab: BrowserTab) -> Text {
  has_lost_puma = tab.count(css(`#wrestler-4[aria-label*="Puma"]`)) == 0
    and not tab.is_visible("Carmen: no move yet")
  match [has_lost_puma, tab.is_visible("Twister beats Condor")].count(is_wrong => is_wrong) {
    0 => "No mistakes so far."
    1 => "1 mistake so far."
    else => "2 mistakes so far."
  }
}

test "whatever two tabs do, a count shows from C until the sheet next changes, and is right" {
  set_time_limit(300s)
  tabs = [open_undercard(), open_undercard()]
  var rng = random.new(each(1..=3)), are_wanted = [false, false]
  for _ in 0..60 {
    side = rng.below(2)
    before = tabs.map(sheet_of)
    press = rng.below(6)
    match press {
      0 | 1 => tabs[side].press("c")
      2 => tabs[side].press_in(css("#wrestler-4"), "w")
      else => press_anything(tabs[side], edit rng)
    }

    wait(100ms)
    if press < 2 {
      expect tabs.map(sheet_of) == before
      are_wanted[side] = true
    }

    for i, tab in tabs {
      if sheet_of(tab) != before[i] { are_wanted[i] = false }
      expect (count_of(tab) is not none) == are_wanted[i]
      if are_wanted[i] and tab.address() == "/?match=undercard-1" {
        expect count_of(tab) == expected_count(tab)
      }
    }
  }
}
