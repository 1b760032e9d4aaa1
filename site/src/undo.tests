// Undo and Redo: in one tab, from a solved ring, and beside another tab.
import random
import test_tabs { BrowserTab, css, wait }
import ./moves { Move }
import ./playing {
  blank_warm_up, cross_out, entry, give, hats, is_solved, label_of, open_match, open_undercard,
  pick, question_of, sheet_of, solve_by_hints, start_over,
}

with test_tabs

test "undo and redo go a step at a time, and a change that did nothing isn't one" {
  tab = open_undercard()
  give(tab, 4, "Puma")
  tab.click("Twister")
  pick(tab, 8)
  tab.click("Erase")
  tab.click("Undo")
  expect label_of(tab, 4) == "Carmen: Puma"
  tab.click("Undo")
  expect label_of(tab, 4) == "Carmen: no move yet" and tab.is_disabled("Undo")
  tab.click("Redo")
  expect label_of(tab, 4) == "Carmen: Puma"
}

test "Undo goes back a thousand steps, and no further" {
  set_time_limit(600s)
  tab = open_match("warm_up-1")
  pick(tab, 2)
  for _ in 0..1001 { tab.press("q") }
  for _ in 0..999 { tab.press("ctrl+z") }
  expect label_of(tab, 2) == "Elena: no move yet, 2 wins" and tab.is_enabled("Undo")
  tab.click("Undo")
  expect label_of(tab, 2) == "Elena: Puma, Lightning, Twister or Volcano, 2 wins"
  expect tab.is_disabled("Undo")
}

test "the selection and Undo don't follow the player to another match" {
  tab = open_undercard()
  give(tab, 18, "Puma")
  tab.click("Warm-up")
  expect tab.is_visible("Pick a wrestler") and tab.is_disabled("Undo")
  tab.click("Undercard")
  expect label_of(tab, 18) == "Kantuta: Puma, 1 win"
}

test "Redo and Start over are saved too" {
  tab = open_undercard()
  give(tab, 4, "Puma")
  tab.click("Undo")
  tab.click("Redo")
  tab.reload()
  expect label_of(tab, 4) == "Carmen: Puma"
  start_over(tab)
  tab.reload()
  expect label_of(tab, 4) == "Carmen: no move yet"
}

// Solves the first warm-up, begins it again with two crosses, and takes all three steps back.
fn undo_a_replay() -> BrowserTab {
  tab = open_match("warm_up-1")
  solve_by_hints(tab)
  start_over(tab)
  for wrestler in [0, 1] { cross_out(tab, wrestler, "Condor") }
  for _ in 0..3 { tab.click("Undo") }
  expect is_solved(tab) and tab.is_disabled("Undo") and tab.is_enabled("Redo")
  tab
}

test "after one Undo too many, Redo brings a replay back a step at a time, without asking" {
  tab = undo_a_replay()
  for crosses in 0..=2 {
    expect tab.texts(css(".levels small")) == ["★1"]
    tab.click("Redo")
    expect tab.count(css("dialog")) == 0
    if crosses == 0 { expect tab.is_visible(blank_warm_up) }
    for wrestler in [0, 1] {
      expect label_of(tab, wrestler).contains("Puma, Lightning, Twister or Volcano")
        == (wrestler < crosses)
    }
  }

  expect tab.is_disabled("Redo") and tab.texts(css(".levels small")) == ["★1"]
}

test "a solved ring that Undo has brought back takes no marks, and Start over gives up the replay" {
  tab = undo_a_replay()
  solved = sheet_of(tab)
  tab.press_in(css("#wrestler-0"), "2")
  tab.press_in(entry(:condor, :puma), "enter")
  expect sheet_of(tab) == solved and tab.is_enabled("Redo")
  for press in ["Start over", "Yes, start over"] { tab.click(press) }
  expect tab.is_visible(blank_warm_up) and tab.is_disabled("Redo")
  tab.click("Undo")
  expect sheet_of(tab) == solved
}

test "Redo in the middle of the wave ends it" {
  tab = undo_a_replay()
  for press in ["Watch again", "Redo"] { tab.click(press) }
  wait(2s)
  expect hats(tab) == "02212" and tab.count(css(".bout.given")) == 4
  expect tab.count(css(".burst")) == 0
}

// Undo stops at a solved ring, so these begin from one and often come back to it.
test "whatever has been pressed, Redo takes again just the steps that Undo has taken back" {
  set_time_limit(120s)
  tab = open_match("warm_up-1")
  solve_by_hints(tab)
  var undone = List<(List<Text>, Text?)>(), rng = random.new(each(1..=4))
  for _ in 0..60 {
    before = (sheet_of(tab), question_of(tab))
    keys = ["2", "q", "i", "k", "d", "o"]
    press = rng.below(8)
    match press {
      0..=2 => tab.press("ctrl+z")
      3 | 4 => tab.press("ctrl+shift+z")
      5 => start_over(tab)
      6 => tab.press_in(css("#wrestler-{rng.below(2)}"), keys[rng.below(keys.size)])
      else => if rng.below(4) == 0 and question_of(tab) is none {
        solve_by_hints(tab)
      } else {
        tab.press("i")
      }
    }

    after = (sheet_of(tab), question_of(tab))
    match press {
      3 | 4 => expect after == (undone.pop() else before)
      _ if after == before => {}
      0..=2 => undone.push(before)
      else => undone.clear()
    }

    expect tab.is_enabled("Redo") == not undone.is_empty()
    expect tab.is_disabled("Undo") or not is_solved(tab)
  }
}

test "two tabs on one match share their work, and Undo doesn't wipe out the other's" {
  (one, other) = (open_undercard(), open_undercard())
  give(one, 4, "Puma")
  give(other, 8, "Twister")
  wait(1s)
  expect label_of(one, 8) == "Marta: Twister" and label_of(other, 4) == "Carmen: Puma"
  expect one.is_disabled("Undo")
}

type Press = puma | twister | undo | redo | start_over | other_match | reload

// What a tab should remember, if all that's written is Rosa's move in the first two warm-ups.
data PlainTab { sheet: Int = 0, earlier: List<Move?> = [], undone: List<Move?> = [] }

fn PlainTab.write(edit self, edit rosa: Move?, move: Move?) {
  if move == rosa { return }
  @earlier.push(replace(edit rosa, move))
  @undone.clear()
}

fn PlainTab.press(edit self, edit rosa: Move?, press: Press) {
  match press {
    :puma => @write(edit rosa, if rosa == :puma { none } else { :puma })
    :twister => @write(edit rosa, if rosa == :twister { none } else { :twister })
    :start_over => @write(edit rosa, none)
    :undo => if @earlier.pop() is some(move) { @undone.push(replace(edit rosa, move)) }
    :redo => if @undone.pop() is some(move) { @earlier.push(replace(edit rosa, move)) }
    :other_match => self = PlainTab { sheet: 1 - @sheet }
    :reload => self = PlainTab { sheet: @sheet }
  }
}

test "two tabs on two matches agree with a plain record of the work" {
  set_time_limit(120s)
  tabs = [open_match("warm_up-1"), open_match("warm_up-1")]
  var plain = [PlainTab {}, PlainTab {}], sheets: [Move?; 2] = [none, none]
  var rng = random.new(each(1..=4))
  for _ in 0..80 {
    (side, press) = (rng.below(2), Press.all[rng.below(Press.all.size)])
    (tab, sheet) = (tabs[side], plain[side].sheet)
    match press {
      :puma => give(tab, 0, "Puma")
      :twister => give(tab, 0, "Twister")
      :undo => tab.press("ctrl+z")
      :redo => tab.press("ctrl+shift+z")
      :start_over => start_over(tab)
      :other_match => tab.click(if sheet == 0 { "Next match" } else { "Previous match" })
      :reload => tab.reload()
    }

    before = copy sheets
    plain[side].press(edit sheets[sheet], press)
    edit other = plain[1 - side]
    if sheets != before and other.sheet == sheet { other = PlainTab { sheet } }
    wait(100ms)
    for i, shown in tabs {
      rosa = sheets[plain[i].sheet]
      expect shown.count(css("#wrestler-0 .figure.move-{rosa?.name else "unknown"}")) == 1
      expect shown.is_disabled("Undo") == plain[i].earlier.is_empty()
      expect shown.is_disabled("Redo") == plain[i].undone.is_empty()
    }
  }
}
