// Plays trials on the first undercard, where Juana is 1, Carmen is 4, Nina is 6 and Marta is 8.
import test_tabs { css, open_tab, wait }
import ./playing {
  cross_out, fill_chart, fill_ring, give, label_of, open_undercard, pick, question_of, sheet_of,
}

with test_tabs

const invitation = "Make a guess, and see where it leads."
const condor_puma = "#entry-condor-puma"

// The sheet of a player who has only made these crosses.
fn sheet_with(wrestler: Int, crosses: [Str]) -> List<Text> {
  tab = open_tab("/?match=undercard-1", browser: "without trials")
  for move in crosses { cross_out(tab, wrestler, move) }
  sheet_of(tab)
}

test "Drop gives back the firm sheet, and Undo and Redo go through the trial step by step" {
  tab = open_undercard()
  cross_out(tab, 4, "Condor")
  tab.click("What if")
  expect question_of(tab) == invitation and not tab.is_visible("What if")
  give(tab, 4, "Twister")
  give(tab, 8, "Puma")
  tab.click("Puma or Volcano?")
  tried = sheet_of(tab)
  expect question_of(tab) == "What if Carmen uses Twister?"
  tab.click("Drop")
  firm = sheet_with(4, ["Condor"])
  expect sheet_of(tab) == firm and question_of(tab) is none
  tab.click("Undo")
  expect sheet_of(tab) == tried and question_of(tab) == "What if Carmen uses Twister?"
  tab.click("Redo")
  expect sheet_of(tab) == firm and question_of(tab) is none

  for _ in 0..4 { tab.click("Undo") }
  expect sheet_of(tab) == firm and question_of(tab) == invitation
  tab.click("Undo")
  expect sheet_of(tab) == firm and question_of(tab) is none
  tab.click("Redo")
  expect question_of(tab) == invitation
}

test "a trial outlasts a reload and another match, and a second tab can end it" {
  tab = open_undercard()
  cross_out(tab, 8, "Condor")
  tab.click("What if")
  give(tab, 8, "Twister")
  give(tab, 4, "Puma")
  tried = sheet_of(tab)
  tab.reload()
  tab.click("Next match")
  expect question_of(tab) is none
  tab.click("Previous match")
  other = open_undercard()
  for shown in [tab, other] {
    expect sheet_of(shown) == tried and question_of(shown) == "What if Marta uses Twister?"
  }

  other.click("Rule it out")
  wait(1s)
  ruled_out = sheet_with(8, ["Condor", "Twister"])
  for shown in [tab, other] {
    expect sheet_of(shown) == ruled_out and question_of(shown) is none
  }
}

test "a second tab follows a trial that starts or is kept, though no mark changes" {
  (one, other) = (open_undercard(), open_undercard())
  give(one, 4, "Puma")
  other.click("What if")
  wait(1s)
  expect question_of(one) == invitation and one.is_disabled("Undo")
  give(one, 8, "Puma")
  other.click("Keep")
  wait(1s)
  expect question_of(one) is none and label_of(one, 8) == "Marta: Puma" and one.is_disabled("Undo")
}

test "no press or key changes what's firm, and taking a move back returns to it" {
  tab = open_undercard()
  cross_out(tab, 4, "Condor")
  give(tab, 1, "Lightning")
  tab.click("Condor or Twister?")
  firm = sheet_of(tab)
  tab.click("What if")
  expect tab.is_visible("Her move is firm") and tab.is_disabled("Erase")
  expect tab.count(css(".move-card button:enabled")) == 0
  for key in "1 2 3 4 5 q w e r t backspace".words() {
    tab.press(key)
    expect sheet_of(tab) == firm
  }

  arrow = css("#entry-condor-twister")
  expect tab.attribute(arrow, "aria-disabled") == "true"
  tab.fire_event(arrow, "click")
  for key in ["enter", "space"] { tab.press_in(arrow, key) }
  pick(tab, 4)
  expect tab.is_disabled("Condor") and tab.is_disabled("Cross out Condor")
  for key in ["1", "q"] { tab.press(key) }
  expect sheet_of(tab) == firm

  for way_back in ["Puma", "Erase"] {
    tab.click("Puma")
    expect question_of(tab) == "What if Carmen uses Puma?" and tab.is_enabled("Rule it out")
    tab.click(way_back)
    expect sheet_of(tab) == firm and question_of(tab) == invitation
    expect tab.is_disabled("Rule it out")
  }
}

test "the supposition is what has differed longest, and an arrow is ruled out by turning it" {
  tab = open_undercard()
  for press in ["What if", css(condor_puma)] { tab.click(press) }
  give(tab, 8, "Volcano")
  tab.click(css(condor_puma))
  expect question_of(tab) == "What if Puma beats Condor?"
  tab.click(css(condor_puma))
  expect question_of(tab) == "What if Marta uses Volcano?"
  tab.click("Undo")
  expect question_of(tab) == "What if Puma beats Condor?"
  tab.click("Rule it out")
  expect label_of(tab, 8) == "Marta: no move yet" and tab.is_visible("Condor beats Puma")
  tab.click("Hint")
  expect tab.texts(css(".hint p")) == ["The arrow between Condor and Puma isn’t right."]
}

test "ruling out several moves crosses them all out" {
  tab = open_undercard()
  tab.click("What if")
  for move in ["Condor", "Puma", "Lightning"] { cross_out(tab, 4, move) }
  expect question_of(tab) == "What if Carmen uses Twister or Volcano?"
  tab.click("Rule it out")
  expect label_of(tab, 4) == "Carmen: Condor, Puma or Lightning"
}

test "ruling out the last wrong guess solves the ring, with the wave and the star" {
  tab = open_undercard()
  fill_ring(tab)
  pick(tab, 4)
  tab.click("Erase")
  fill_chart(tab)
  for move in ["Condor", "Lightning", "Twister"] { cross_out(tab, 4, move) }
  for press in ["What if", "Volcano", "Rule it out"] { tab.click(press) }
  expect tab.is_visible("Everyone in the ring!") and tab.is_visible("Undercard ★1")
  expect tab.is_disabled("What if")
}
