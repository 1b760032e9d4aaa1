// Plays trials on the first undercard, where Juana is 1, Carmen is 4, Nina is 6 and Marta is 8.
import test_tabs { BrowserTab, css, open_tab, wait }
import ./chart { pairings }
import ./levels { Billing }
import ./playing {
  cross_out, entry, entry_id, fill_chart, fill_ring, give, is_solved, is_wave_over, is_wave_playing,
  label_of, open_match, open_undercard, pick, question_of, sheet_of,
}
import ./setter { set_puzzle }

with test_tabs

const invitation = "Make a guess, and see where it leads."

// The sheet of a player who has only made these crosses.
fn sheet_with(wrestler: Int, crosses: [Str]) -> List<Text> {
  tab = open_tab("/?match=undercard-1", browser: "without trials")
  for move in crosses { cross_out(tab, wrestler, move) }
  sheet_of(tab)
}

// The wrestlers and entries that stand on a square, which a screen reader has to be told of too.
fn on_squares(tab: BrowserTab) -> List<Text> {
  ids = List.filled_by(19, wrestler => "wrestler-{wrestler}")
    + pairings.map(pairing => entry_id(pairing.first, pairing.second))
  drawn = ids.filter(id => tab.is_visible(css("#{id} .trial-square")))
  expect drawn == ids.filter(id => tab.count(css("#{id}" + `[aria-label$=" (trial)"]`)) == 1)
  drawn
}

test "Drop gives back the firm sheet, and Undo and Redo go through the trial step by step" {
  tab = open_undercard()
  cross_out(tab, 4, "Condor")
  tab.click("What if")
  expect question_of(tab) == invitation and not tab.is_visible("What if")
  expect tab.is_visible(css(".trial-tape")) and on_squares(tab).is_empty()
  give(tab, 4, "Twister")
  give(tab, 8, "Puma")
  tab.click("Puma or Volcano?")
  tried = sheet_of(tab)
  squares: List<Text> = ["wrestler-4", "wrestler-8", entry_id(:puma, :volcano)]
  expect question_of(tab) == "What if Carmen uses Twister?" and on_squares(tab) == squares
  tab.click("Drop")
  expect not tab.is_visible(css(".trial-tape")) and on_squares(tab).is_empty()
  firm = sheet_with(4, ["Condor"])
  expect sheet_of(tab) == firm and question_of(tab) is none
  tab.click("Undo")
  expect sheet_of(tab) == tried and question_of(tab) == "What if Carmen uses Twister?"
  expect on_squares(tab) == squares
  tab.click("Redo")
  expect sheet_of(tab) == firm and question_of(tab) is none

  for _ in 0..4 { tab.click("Undo") }
  expect sheet_of(tab) == firm and question_of(tab) == invitation
  tab.click("Undo")
  expect sheet_of(tab) == firm and question_of(tab) is none
  tab.click("Redo")
  expect question_of(tab) == invitation
}

test "a trial outlasts a reload and another match, and a second tab can end it" {
  tab = open_undercard()
  cross_out(tab, 8, "Condor")
  tab.click("What if")
  give(tab, 8, "Twister")
  give(tab, 4, "Puma")
  tried = sheet_of(tab)
  tab.reload()
  tab.click("Next match")
  expect question_of(tab) is none
  tab.click("Previous match")
  other = open_undercard()
  for shown in [tab, other] {
    expect sheet_of(shown) == tried and question_of(shown) == "What if Marta uses Twister?"
    expect on_squares(shown) == ["wrestler-4", "wrestler-8"]
  }

  other.click("Rule it out")
  wait(1s)
  ruled_out = sheet_with(8, ["Condor", "Twister"])
  for shown in [tab, other] {
    expect sheet_of(shown) == ruled_out and question_of(shown) is none
  }
}

test "a second tab follows a trial that starts or is kept, though no mark changes" {
  (one, other) = (open_undercard(), open_undercard())
  give(one, 4, "Puma")
  other.click("What if")
  wait(1s)
  expect question_of(one) == invitation and one.is_disabled("Undo")
  give(one, 8, "Puma")
  other.click("Keep")
  wait(1s)
  expect question_of(one) is none and label_of(one, 8) == "Marta: Puma" and one.is_disabled("Undo")
}

test "no press or key changes what's firm, and taking a move back returns to it" {
  tab = open_undercard()
  cross_out(tab, 4, "Condor")
  give(tab, 1, "Lightning")
  tab.click("Condor or Twister?")
  firm = sheet_of(tab)
  tab.click("What if")
  expect tab.is_visible("Her move is firm") and tab.is_disabled("Erase")
  expect tab.count(css(".move-card button:enabled")) == 0
  for key in "1 2 3 4 5 q w e r t backspace".words() {
    tab.press(key)
    expect sheet_of(tab) == firm
  }

  arrow = entry(:condor, :twister)
  expect tab.attribute(arrow, "aria-disabled") == "true"
  tab.fire_event(arrow, "click")
  for key in ["enter", "space"] { tab.press_in(arrow, key) }
  pick(tab, 4)
  expect tab.is_disabled("Condor") and tab.is_disabled("Cross out Condor")
  for key in ["1", "q"] { tab.press(key) }
  expect sheet_of(tab) == firm

  for way_back in ["Puma", "Erase"] {
    tab.click("Puma")
    expect question_of(tab) == "What if Carmen uses Puma?" and tab.is_enabled("Rule it out")
    tab.click(way_back)
    expect sheet_of(tab) == firm and question_of(tab) == invitation
    expect tab.is_disabled("Rule it out")
  }
}

test "the supposition is what has differed longest, and an arrow is ruled out by turning it" {
  tab = open_undercard()
  for press in ["What if", entry(:condor, :puma)] { tab.click(press) }
  give(tab, 8, "Volcano")
  tab.click(entry(:condor, :puma))
  expect question_of(tab) == "What if Puma beats Condor?"
  tab.click(entry(:condor, :puma))
  expect question_of(tab) == "What if Marta uses Volcano?"
  tab.click("Undo")
  expect question_of(tab) == "What if Puma beats Condor?"
  tab.click("Rule it out")
  expect label_of(tab, 8) == "Marta: no move yet" and tab.is_visible("Condor beats Puma")
  tab.click("Hint")
  expect tab.texts(css(".hint p")) == ["The arrow between Condor and Puma isn’t right."]
}

test "ruling out several moves crosses them all out" {
  tab = open_undercard()
  tab.click("What if")
  for move in ["Condor", "Puma", "Lightning"] { cross_out(tab, 4, move) }
  expect question_of(tab) == "What if Carmen uses Twister or Volcano?"
  tab.click("Rule it out")
  expect label_of(tab, 4) == "Carmen: Condor, Puma or Lightning"
}

test "ruling out the last wrong guess solves the ring, with the wave and the star" {
  tab = open_undercard()
  fill_ring(tab)
  pick(tab, 4)
  tab.click("Erase")
  fill_chart(tab)
  for move in ["Condor", "Lightning", "Twister"] { cross_out(tab, 4, move) }
  for press in ["What if", "Volcano", "Rule it out"] { tab.click(press) }
  expect is_wave_playing(tab) and tab.is_visible("Undercard ★1")
  expect tab.is_disabled("What if") and tab.is_focused(css(".trial-buttons"))
}

test "a trial puts a hint away and gives none, and what's kept is judged like any other work" {
  tab = open_undercard()
  tab.click("Hint")
  expect tab.is_visible(css(".hint")) and tab.is_visible(css(".marked"))
  tab.click("What if")
  tab.press("h")
  expect tab.count(css(".hint, .marked")) == 0 and not tab.is_visible("Hint")
  give(tab, 6, "Volcano")
  tab.press("h")
  expect tab.is_visible(css("#wrestler-6 .hat.broken")) and tab.count(css(".hint, .marked")) == 0
  expect on_squares(tab) == ["wrestler-6"]
  tab.click("Keep")
  expect on_squares(tab).is_empty()
  expect label_of(tab, 6) == "Nina: Volcano, 0 wins" and question_of(tab) is none
  expect tab.is_visible(css("#wrestler-6 .hat.broken")) and not tab.is_visible(css(".hint"))
  tab.click("Hint")
  expect tab.texts(css(".hint p")) == ["Nina’s move isn’t right."]
}

test "a hint goes however a trial comes to be open, and doesn't come back when it ends" {
  (tab, other) = (open_undercard(), open_undercard())
  for press in ["What if", "Drop", "Hint", "Undo"] { tab.click(press) }
  expect question_of(tab) == invitation and tab.count(css(".hint, .marked")) == 0
  tab.click("Redo")
  expect tab.count(css(".hint, .marked")) == 0
  tab.click("Hint")
  other.click("What if")
  wait(1s)
  expect question_of(tab) == invitation and tab.count(css(".hint, .marked")) == 0
}

// Puma is right for Carmen, and no one clue is enough to rule out Lightning.
test "in a trial, the page tells a right guess from a wrong one by nothing but its move" {
  pages = ["Puma", "Lightning"].map(move => {
    tab = open_tab("/?match=undercard-1", browser: move)
    tab.store(:local, "muted", "true")
    tab.click("What if")
    give(tab, 4, move)
    for key in ["h", "h", "h", "c"] { tab.press(key) }
    expect tab.count(css(".hint, .count, .marked, .broken, .winning, .losing, .golden")) == 0
    shown = tab.texts(css(".ringside, .arena .hat text, button:disabled"))
    tab.click("Rule it out")
    expect not label_of(tab, 4).contains(move) and tab.count(css("#wrestler-4 .pencil")) == 4
    shown.map(text => text.replace(move, "a move"))
  })

  expect pages[0] == pages[1]
}

test "Start over ends a trial, Undo brings both sheets back, and solving keeps the trial" {
  tab = open_undercard()
  give(tab, 4, "Puma")
  tab.click("What if")
  give(tab, 8, "Puma")
  for press in ["Start over", "Yes, start over"] { tab.click(press) }
  expect sheet_of(tab) == sheet_with(4, []) and question_of(tab) is none
  tab.click("Undo")
  pick(tab, 4)
  expect label_of(tab, 4) == "Carmen: Puma" and tab.is_visible("Her move is firm")
  expect question_of(tab) == "What if Marta uses Puma?"

  for wrestler in [1, 9] { give(tab, wrestler, "Lightning") }
  for wrestler in [2, 6, 13, 16] { give(tab, wrestler, "Puma") }
  for wrestler in [12, 17, 18] { give(tab, wrestler, "Twister") }
  expect tab.is_visible("8 arrows of the chart to go.")
  fill_chart(tab)
  expect is_wave_playing(tab) and tab.is_visible("Undercard ★1")
  expect question_of(tab) is none
  tab.reload()
  expect is_wave_over(tab) and question_of(tab) is none
  expect tab.is_disabled("What if")
}

test "Start over asks if just one of the sheets has anything written" {
  tab = open_undercard()
  pick(tab, 4)
  for press in each(["Puma", "What if"], ["What if", "Puma"]) { tab.click(press) }
  before = (sheet_of(tab), question_of(tab))
  tab.click("Start over")
  expect tab.has_text(css("dialog"), "and ends the trial")
  tab.click("Keep my work")
  expect (sheet_of(tab), question_of(tab)) == before
}

test "Start over ends a trial with two blank sheets without asking, as a step" {
  tab = open_undercard()
  for press in ["What if", "Start over"] { tab.click(press) }
  expect not tab.is_visible(css("dialog")) and question_of(tab) is none
  tab.click("Undo")
  expect question_of(tab) == invitation
}

test "the whole of the largest ring can be written in one trial, and is then kept" {
  set_time_limit(120s)
  puzzle = set_puzzle(Billing { level: :title_night, number: 9999 })
  tab = open_match("title_night-9999")
  tab.click("What if")
  for wrestler, move in puzzle.answer.moves {
    tab.press_in(css("#wrestler-{wrestler}"), "{Int(move) + 1}")
  }

  expect tab.count(css(".arena .trial-square")) == 27
  for pairing in pairings {
    presses = if puzzle.answer.chart.beats(pairing.first, pairing.second) { 1 } else { 2 }
    for _ in 0..presses { tab.press_in(entry(pairing.first, pairing.second), "enter") }
  }

  expect is_wave_playing(tab) and tab.is_visible("Title night ★1")
  expect tab.count(css(".trial-square, .trial-tape")) == 0
}

test "the wrestler whom the page asks about wears her name, and nobody else does" {
  tab = open_undercard()
  names = css(".name-tag")
  tab.click("What if")
  expect tab.count(names) == 0
  give(tab, 4, "Twister")
  give(tab, 8, "Puma")
  expect tab.texts(names) == ["Carmen"] and tab.count(css(".marked")) == 0
  pick(tab, 4)
  tab.click("Erase")
  expect tab.texts(names) == ["Marta"]
  expect tab.attribute(names, "transform") == tab.attribute(css("#wrestler-8"), "transform")
  tab.click("Drop")
  expect tab.count(names) == 0
}

test "nobody wears a name while the page asks about an arrow" {
  tab = open_undercard()
  for press in ["What if", entry(:condor, :puma)] { tab.click(press) }
  give(tab, 8, "Puma")
  expect tab.count(css(".name-tag")) == 0
  for _ in 0..2 { tab.click(entry(:condor, :puma)) }
  expect tab.texts(css(".name-tag")) == ["Marta"]
}

// On the first warm-up, Rosa is 0, Juana is 1 and Elena is 2. This writes the first two's moves and
// six of the seven arrows rightly, which leaves Elena and the arrow between Condor and Puma.
fn write_most_of_warm_up(tab: BrowserTab) {
  give(tab, 0, "Lightning")
  give(tab, 1, "Condor")
  for circle in [entry(:condor, :twister), entry(:twister, :volcano)] { tab.click(circle) }
  for circle in [
    entry(:condor, :volcano),
    entry(:puma, :lightning),
    entry(:puma, :volcano),
    entry(:lightning, :twister),
  ] {
    for _ in 0..2 { tab.click(circle) }
  }
}

fn expect_still_in_trial(tab: BrowserTab) {
  expect question_of(tab) == "What if Rosa uses Lightning?"
  expect not is_solved(tab) and tab.count(css(".levels small")) == 0
}

test "a move that would solve the ring is refused while a firm cross or move rules it out" {
  (firm_mistake, left) = each(
    ("Cross out Condor", "Elena: Puma, Lightning, Twister or Volcano, 2 wins"),
    ("Puma", "Elena: Puma, 2 wins"),
  )

  tab = open_match("warm_up-1")
  give(tab, 2, firm_mistake)
  tab.click("What if")
  write_most_of_warm_up(tab)
  for _ in 0..2 { tab.click(entry(:condor, :puma)) }
  pick(tab, 2)
  before = sheet_of(tab)
  for key in ["1", "q"] {
    tab.press(key)
    expect sheet_of(tab) == before and label_of(tab, 2) == left
    expect_still_in_trial(tab)
  }

  tab.click("Keep")
  tab.press("1")
  expect is_solved(tab) and tab.is_visible("Warm-up ★1")
}

test "a firm arrow can't be turned, even where that would solve the ring" {
  tab = open_match("warm_up-1")
  for press in ["Condor or Puma?", "What if"] { tab.click(press) }
  write_most_of_warm_up(tab)
  give(tab, 2, "Condor")
  tab.fire_event(entry(:condor, :puma), "click")
  expect tab.is_visible("Condor beats Puma")
  expect_still_in_trial(tab)
  for press in ["Keep", entry(:condor, :puma)] { tab.click(press) }
  expect is_solved(tab) and tab.is_visible("Warm-up ★1")
}
