import random
import test_tabs { TabStorageArea, css, open_tab, wait }
import ./playing {
  entry, give, is_solved, label_of, open_match, open_undercard, pick, question_of, sheet_of,
  solve_by_hints, start_over,
}

with test_tabs

test "a first visit opens the first warm-up, and so does an address that names no match" {
  tab = open_tab(each("/", "/?match=undercard-0"))
  expect tab.count(css(".wrestler")) == 7 and tab.address() == "/?match=warm_up-1"
  expect tab.is_disabled("Previous match")
}

test "each level has its own ring, and remembers which match it was on" {
  tab = open_tab("/")
  tab.click("Title night")
  tab.click("Next match")
  expect tab.count(css(".wrestler")) == 37 and tab.is_visible("No. 2")
  tab.click("Main event")
  expect tab.count(css(".wrestler")) == 19 and tab.is_visible("No. 1")
  tab.click("Title night")
  expect tab.address() == "/?match=title_night-2"
  tab.back()
  expect tab.count(css(".wrestler")) == 19
}

test "the selection and Undo don't follow the player to another match" {
  tab = open_undercard()
  give(tab, 18, "Puma")
  tab.click("Warm-up")
  expect tab.is_visible("Pick a wrestler") and tab.is_disabled("Undo")
  tab.click("Undercard")
  expect label_of(tab, 18) == "Kantuta: Puma, 1 win"
}

test "moves, pencil marks and the chart are there on the next visit" {
  tab = open_undercard()
  give(tab, 4, "Puma")
  pick(tab, 8)
  tab.click("Cross out Puma")
  tab.click("Condor or Twister?")
  tab.click("Puma or Twister?")
  tab.click("Undo")
  tab.close()

  later = open_tab("/")
  expect label_of(later, 4) == "Carmen: Puma"
  expect label_of(later, 8) == "Marta: Condor, Lightning, Twister or Volcano"
  expect later.is_visible("Condor beats Twister") and later.is_visible("Puma or Twister?")
}

const question = "Start this ring over?"

test "Start over asks first, and can still be undone" {
  tab = open_undercard()
  give(tab, 4, "Puma")
  tab.click("Start over")
  tab.press("escape")
  expect label_of(tab, 4) == "Carmen: Puma"
  tab.reload()
  expect label_of(tab, 4) == "Carmen: Puma"
  tab.click("Start over")
  tab.click("Yes, start over")
  expect label_of(tab, 4) == "Carmen: no move yet"
  tab.click("Undo")
  expect label_of(tab, 4) == "Carmen: Puma"
}

test "with nothing written, Start over asks nothing, and leaves Redo alone" {
  tab = open_undercard()
  tab.click("Start over")
  expect not tab.is_visible(question)
  give(tab, 4, "Puma")
  for press in ["Undo", "Start over"] { tab.click(press) }
  expect not tab.is_visible(question) and tab.is_enabled("Redo")
}

type KindOfWork = move | cross | arrow | solved

test "Start over asks about any kind of work, and declining changes nothing" {
  set_time_limit(120s)
  tab = open_match("warm_up-1")
  pick(tab, 0)
  match each(KindOfWork.all) {
    :move => tab.click("Puma")
    :cross => tab.click("Cross out Puma")
    :arrow => tab.press_in(entry(:condor, :puma), "enter")
    :solved => solve_by_hints(tab)
  }

  tab.press("h")
  wait(10s)
  before = (sheet_of(tab), tab.texts(css("main")), tab.stored(:unsent, "progress"))
  for uses_escape in [true, false] {
    tab.click("Start over")
    expect tab.is_visible(question) and tab.is_focused("Keep my work")

    // The ring's keys are kept from it meanwhile.
    for key in ["1", "h", "ctrl+z"] { tab.press(key) }
    if uses_escape { tab.press("escape") } else { tab.click("Keep my work") }
    expect not tab.is_visible(question)
    expect (sheet_of(tab), tab.texts(css("main")), tab.stored(:unsent, "progress")) == before
  }
}

test "going back while Start over is asking erases neither match" {
  tab = open_undercard()
  give(tab, 4, "Puma")
  tab.click("Next match")
  tab.press_in(entry(:condor, :puma), "enter")
  second = sheet_of(tab)
  tab.click("Start over")
  tab.back()
  expect not tab.is_visible(question) and label_of(tab, 4) == "Carmen: Puma"
  tab.forward()
  expect sheet_of(tab) == second
}

test "what another tab writes while Start over is asking comes back with Undo too" {
  (one, other) = (open_undercard(), open_undercard())
  give(one, 4, "Puma")
  one.click("Start over")
  give(other, 8, "Twister")
  wait(1s)
  for press in ["Yes, start over", "Undo"] { one.click(press) }
  expect label_of(one, 4) == "Carmen: Puma" and label_of(one, 8) == "Marta: Twister"
}

test "if another tab starts over first, agreeing leaves nothing to undo" {
  (one, other) = (open_undercard(), open_undercard())
  give(one, 4, "Puma")
  one.click("Start over")
  start_over(other)
  wait(1s)
  one.click("Yes, start over")
  expect label_of(one, 4) == "Carmen: no move yet" and one.is_disabled("Undo")
}

test "two tabs on one match share their work, and Undo doesn't wipe out the other's" {
  (one, other) = (open_undercard(), open_undercard())
  give(one, 4, "Puma")
  give(other, 8, "Twister")
  wait(1s)
  expect label_of(one, 8) == "Marta: Twister" and label_of(other, 4) == "Carmen: Puma"
  expect one.is_disabled("Undo")
}

test "a tab on another match leaves this one alone" {
  (one, other) = (open_undercard(), open_tab("/?match=undercard-2"))
  give(one, 4, "Puma")
  other.click("Next match")
  wait(1s)
  expect one.is_visible("No. 1") and label_of(one, 4) == "Carmen: Puma"
  expect not one.is_disabled("Undo")
}

test "the game can be played when what was saved is damaged, or nothing can be saved" {
  tab = open_undercard()
  for area in [TabStorageArea.local, :unsent] { tab.store(area, "progress", `{"recent": 7}`) }
  tab.store(:unsent, "bookmarks", `{"recent": 7}`)
  tab.reload()
  tab.set_storage_full(true)
  give(tab, 4, "Puma")
  expect label_of(tab, 4) == "Carmen: Puma"
}

test "Redo and Start over are saved too" {
  tab = open_undercard()
  give(tab, 4, "Puma")
  tab.click("Undo")
  tab.click("Redo")
  tab.reload()
  expect label_of(tab, 4) == "Carmen: Puma"
  start_over(tab)
  tab.reload()
  expect label_of(tab, 4) == "Carmen: no move yet"
}

type Press = puma | twister | undo | redo | start_over | other_match | reload

// What a tab should remember, if all that's written is Rosa's move in the first two warm-ups.
data PlainTab { sheet: Int = 0, earlier: List<Move?> = [], undone: List<Move?> = [] }

fn PlainTab.write(edit self, edit rosa: Move?, move: Move?) {
  if move == rosa { return }
  @earlier.push(replace(edit rosa, move))
  @undone.clear()
}

fn PlainTab.press(edit self, edit rosa: Move?, press: Press) {
  match press {
    :puma => @write(edit rosa, if rosa == :puma { none } else { :puma })
    :twister => @write(edit rosa, if rosa == :twister { none } else { :twister })
    :start_over => @write(edit rosa, none)
    :undo => if @earlier.pop() is some(move) { @undone.push(replace(edit rosa, move)) }
    :redo => if @undone.pop() is some(move) { @earlier.push(replace(edit rosa, move)) }
    :other_match => self = PlainTab { sheet: 1 - @sheet }
    :reload => self = PlainTab { sheet: @sheet }
  }
}

test "two tabs on two matches agree with a plain record of the work" {
  set_time_limit(120s)
  tabs = [open_match("warm_up-1"), open_match("warm_up-1")]
  var plain = [PlainTab {}, PlainTab {}], sheets: [Move?; 2] = [none, none]
  var rng = random.new(each(1..=4))
  for _ in 0..80 {
    (side, press) = (rng.below(2), Press.all[rng.below(Press.all.size)])
    (tab, sheet) = (tabs[side], plain[side].sheet)
    match press {
      :puma => give(tab, 0, "Puma")
      :twister => give(tab, 0, "Twister")
      :undo => tab.press("ctrl+z")
      :redo => tab.press("ctrl+shift+z")
      :start_over => start_over(tab)
      :other_match => tab.click(if sheet == 0 { "Next match" } else { "Previous match" })
      :reload => tab.reload()
    }

    before = copy sheets
    plain[side].press(edit sheets[sheet], press)
    edit other = plain[1 - side]
    if sheets != before and other.sheet == sheet { other = PlainTab { sheet } }
    wait(100ms)
    for i, shown in tabs {
      rosa = sheets[plain[i].sheet]
      expect shown.count(css("#wrestler-0 .figure.move-{rosa?.name else "unknown"}")) == 1
      expect shown.is_disabled("Undo") == plain[i].earlier.is_empty()
      expect shown.is_disabled("Redo") == plain[i].undone.is_empty()
    }
  }
}

// Undo stops at a solved ring, so these begin from one and often come back to it.
test "whatever has been pressed, Redo takes again just the steps that Undo has taken back" {
  set_time_limit(120s)
  tab = open_match("warm_up-1")
  solve_by_hints(tab)
  var undone = List<(List<Text>, Text?)>(), rng = random.new(each(1..=4))
  for _ in 0..60 {
    before = (sheet_of(tab), question_of(tab))
    keys = ["2", "q", "i", "k", "d", "o"]
    press = rng.below(8)
    match press {
      0..=2 => tab.press("ctrl+z")
      3 | 4 => tab.press("ctrl+shift+z")
      5 => start_over(tab)
      6 => tab.press_in(css("#wrestler-{rng.below(2)}"), keys[rng.below(keys.size)])
      else => if rng.below(4) == 0 and question_of(tab) is none {
        solve_by_hints(tab)
      } else {
        tab.press("i")
      }
    }

    after = (sheet_of(tab), question_of(tab))
    match press {
      3 | 4 => expect after == (undone.pop() else before)
      _ if after == before => {}
      0..=2 => undone.push(before)
      else => undone.clear()
    }

    expect tab.is_enabled("Redo") == not undone.is_empty()
    expect tab.is_disabled("Undo") or not is_solved(tab)
  }
}

test "Undo goes back a thousand steps, and no further" {
  set_time_limit(600s)
  tab = open_match("warm_up-1")
  pick(tab, 2)
  for _ in 0..1001 { tab.press("q") }
  for _ in 0..999 { tab.press("ctrl+z") }
  expect label_of(tab, 2) == "Elena: no move yet, 2 wins" and tab.is_enabled("Undo")
  tab.click("Undo")
  expect label_of(tab, 2) == "Elena: Puma, Lightning, Twister or Volcano, 2 wins"
  expect tab.is_disabled("Undo")
}

test "matches that are opened in other tabs move the player's places, and leave this tab alone" {
  set_time_limit(120s)
  first = open_undercard()
  give(first, 4, "Puma")
  for code in ["undercard-7", "main_event-5"] { _ = open_match(code) }
  wait(1s)
  expect first.address() == "/?match=undercard-1" and label_of(first, 4) == "Carmen: Puma"
  expect first.is_enabled("Undo")

  fourth = open_tab("/")
  expect fourth.address() == "/?match=main_event-5"
  fourth.click("Undercard")
  expect fourth.is_visible("No. 7")
  for _ in 0..6 { fourth.click("Previous match") }
  expect label_of(fourth, 4) == "Carmen: Puma"
}
