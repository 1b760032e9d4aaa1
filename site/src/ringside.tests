import random
import test_tabs { css }
import ./playing { give, label_of, open_match, open_undercard, press_anything, sheet_of }

with test_tabs

test "the standing counts what's left, or else the clues that are broken" {
  tab = open_undercard()
  expect tab.is_visible("11 wrestlers and 8 arrows of the chart to go.")
  give(tab, 1, "Lightning")
  tab.click("Condor or Twister?")
  expect tab.is_visible("10 wrestlers and 7 arrows of the chart to go.")

  // Dina's victory needs Twister to beat Puma, and Nina is left with no way to avoid a win.
  tab.click("Puma or Twister?")
  expect tab.is_visible("2 clues can’t be met as things stand. Look for the red marks.")
}

test "a hint says where to look, then why, and is then written in as a step that can be undone" {
  tab = open_undercard()
  tab.click("Hint")
  expect tab.texts(css(".hint p"))
    == ["The arrow between Puma and Twister follows from what’s marked in pink."]
  expect tab.texts(css(".name-tag")) == ["Benita", "Dina"]
  expect tab.attribute(css(".bout.marked"), "aria-label") == "Dina beats Benita"
  expect tab.attribute(css(".entry.marked"), "aria-label") == "Puma or Twister?"
  tab.click("Why?")
  expect tab.texts(css(".hint p"))
    == ["Dina beats Benita, and that’s Twister against Puma.", "So Twister beats Puma."]
  tab.click("Write it in")
  expect tab.is_visible("Twister beats Puma") and tab.count(css(".marked")) == 0
  tab.click("Undo")
  expect tab.is_visible("Puma or Twister?") and tab.is_visible("Hint")
}

test "a hint goes when the player closes it, writes something or changes match" {
  tab = open_undercard()
  for press in ["Close the hint", "Condor or Twister?", "Warm-up"] {
    tab.click("Hint")
    expect tab.count(css(".hint")) == 1
    tab.click(press)
    expect tab.count(css(".hint")) == 0 and tab.count(css(".marked")) == 0
  }
}

test "a hint that a change has put away stays away when the change is taken back" {
  tab = open_undercard()
  for press in ["Hint", "Why?", "Condor or Twister?", "Undo"] { tab.click(press) }
  expect tab.count(css(".hint")) == 0
  tab.press("h")
  expect tab.is_visible("Why?") and tab.is_visible("Puma or Twister?")
}

test "a hint shows from when it's asked for until the sheet next changes, and at no other time" {
  set_time_limit(120s)
  tab = open_undercard()
  var rng = random.new(each(1..=3)), is_wanted = false
  for _ in 0..50 {
    if not is_wanted and rng.below(4) == 0 {
      tab.click("Hint")
      is_wanted = true
    } else {
      before = sheet_of(tab)
      press_anything(tab, edit rng)
      if sheet_of(tab) != before { is_wanted = false }
    }

    expect tab.is_visible(css(".hint")) == is_wanted and tab.is_visible(css(".marked")) == is_wanted
  }
}

test "a hint points out a mistake before anything else" {
  tab = open_undercard()
  give(tab, 1, "Puma")
  tab.press("h")
  expect tab.texts(css(".hint p")) == ["Juana’s move isn’t right."]
  tab.click("Erase it")
  expect label_of(tab, 1) == "Juana: no move yet, 2 wins"
  tab.click("Cross out Lightning")
  tab.click("Hint")
  expect tab.texts(css(".hint p")) == ["Juana’s real move has been crossed out."]
}

test "a mistake in the largest ring's last corner is pointed out, and only that is erased" {
  tab = open_match("title_night-1")
  give(tab, 0, "Lightning")
  give(tab, 36, "Puma")
  tab.click("Hint")
  expect tab.texts(css(".hint p")) == ["Paola’s move isn’t right."]
  expect tab.count(css(".wrestler.marked")) == 1 and tab.count(css("#wrestler-36.marked")) == 1
  tab.click("Erase it")
  expect label_of(tab, 36) == "Paola: no move yet, 0 wins"
  expect label_of(tab, 0) == "Rosa: Lightning, 2 wins"
}

test "a wrong arrow is pointed out" {
  tab = open_undercard()
  tab.click("Condor or Puma?")
  tab.click("Hint")
  expect tab.texts(css(".hint p")) == ["The arrow between Condor and Puma isn’t right."]
  tab.click("Erase it")
  expect tab.is_visible("Condor or Puma?")
}
