import test_tabs { TabStorageArea, css, open_tab, wait }
import ./playing {
  entry, give, label_of, open_match, open_undercard, pick, sheet_of, solve_by_hints, start_over,
}

with test_tabs

test "a first visit opens the first warm-up, and so does an address that names no match" {
  tab = open_tab(each("/", "/?match=undercard-0"))
  expect tab.count(css(".wrestler")) == 7 and tab.address() == "/?match=warm_up-1"
  expect tab.is_disabled("Previous match")
}

test "each level has its own ring, and remembers which match it was on" {
  tab = open_tab("/")
  tab.click("Title night")
  tab.click("Next match")
  expect tab.count(css(".wrestler")) == 37 and tab.is_visible("No. 2")
  tab.click("Main event")
  expect tab.count(css(".wrestler")) == 19 and tab.is_visible("No. 1")
  tab.click("Title night")
  expect tab.address() == "/?match=title_night-2"
  tab.back()
  expect tab.count(css(".wrestler")) == 19
}

test "moves, pencil marks and the chart are there on the next visit" {
  tab = open_undercard()
  give(tab, 4, "Puma")
  pick(tab, 8)
  tab.click("Cross out Puma")
  tab.click("Condor or Twister?")
  tab.click("Puma or Twister?")
  tab.click("Undo")
  tab.close()

  later = open_tab("/")
  expect label_of(later, 4) == "Carmen: Puma"
  expect label_of(later, 8) == "Marta: Condor, Lightning, Twister or Volcano"
  expect later.is_visible("Condor beats Twister") and later.is_visible("Puma or Twister?")
}

const question = "Start this ring over?"

test "Start over asks first, and can still be undone" {
  tab = open_undercard()
  give(tab, 4, "Puma")
  tab.click("Start over")
  tab.press("escape")
  expect label_of(tab, 4) == "Carmen: Puma"
  tab.reload()
  expect label_of(tab, 4) == "Carmen: Puma"
  tab.click("Start over")
  tab.click("Yes, start over")
  expect label_of(tab, 4) == "Carmen: no move yet"
  tab.click("Undo")
  expect label_of(tab, 4) == "Carmen: Puma"
}

test "with nothing written, Start over asks nothing, and leaves Redo alone" {
  tab = open_undercard()
  tab.click("Start over")
  expect not tab.is_visible(question)
  give(tab, 4, "Puma")
  for press in ["Undo", "Start over"] { tab.click(press) }
  expect not tab.is_visible(question) and tab.is_enabled("Redo")
}

type KindOfWork = move | cross | arrow | solved

test "Start over asks about any kind of work, and declining changes nothing" {
  set_time_limit(120s)
  tab = open_match("warm_up-1")
  pick(tab, 0)
  match each(KindOfWork.all) {
    :move => tab.click("Puma")
    :cross => tab.click("Cross out Puma")
    :arrow => tab.press_in(entry(:condor, :puma), "enter")
    :solved => solve_by_hints(tab)
  }

  tab.press("h")
  wait(10s)
  before = (sheet_of(tab), tab.texts(css("main")), tab.stored(:unsent, "progress"))
  for uses_escape in [true, false] {
    tab.click("Start over")
    expect tab.is_visible(question) and tab.is_focused("Keep my work")

    // The ring's keys are kept from it meanwhile.
    for key in ["1", "h", "ctrl+z"] { tab.press(key) }
    if uses_escape { tab.press("escape") } else { tab.click("Keep my work") }
    expect not tab.is_visible(question)
    expect (sheet_of(tab), tab.texts(css("main")), tab.stored(:unsent, "progress")) == before
  }
}

test "going back while Start over is asking erases neither match" {
  tab = open_undercard()
  give(tab, 4, "Puma")
  tab.click("Next match")
  tab.press_in(entry(:condor, :puma), "enter")
  second = sheet_of(tab)
  tab.click("Start over")
  tab.back()
  expect not tab.is_visible(question) and label_of(tab, 4) == "Carmen: Puma"
  tab.forward()
  expect sheet_of(tab) == second
}

test "what another tab writes while Start over is asking comes back with Undo too" {
  (one, other) = (open_undercard(), open_undercard())
  give(one, 4, "Puma")
  one.click("Start over")
  give(other, 8, "Twister")
  wait(1s)
  for press in ["Yes, start over", "Undo"] { one.click(press) }
  expect label_of(one, 4) == "Carmen: Puma" and label_of(one, 8) == "Marta: Twister"
}

test "if another tab starts over first, agreeing leaves nothing to undo" {
  (one, other) = (open_undercard(), open_undercard())
  give(one, 4, "Puma")
  one.click("Start over")
  start_over(other)
  wait(1s)
  one.click("Yes, start over")
  expect label_of(one, 4) == "Carmen: no move yet" and one.is_disabled("Undo")
}

test "a tab on another match leaves this one alone" {
  (one, other) = (open_undercard(), open_tab("/?match=undercard-2"))
  give(one, 4, "Puma")
  other.click("Next match")
  wait(1s)
  expect one.is_visible("No. 1") and label_of(one, 4) == "Carmen: Puma"
  expect not one.is_disabled("Undo")
}

test "the game can be played when what was saved is damaged, or nothing can be saved" {
  tab = open_undercard()
  for area in [TabStorageArea.local, :unsent] { tab.store(area, "progress", `{"recent": 7}`) }
  tab.store(:unsent, "bookmarks", `{"recent": 7}`)
  tab.reload()
  tab.set_storage_full(true)
  give(tab, 4, "Puma")
  expect label_of(tab, 4) == "Carmen: Puma"
}

test "matches that are opened in other tabs move the player's places, and leave this tab alone" {
  set_time_limit(120s)
  first = open_undercard()
  give(first, 4, "Puma")
  for code in ["undercard-7", "main_event-5"] { _ = open_match(code) }
  wait(1s)
  expect first.address() == "/?match=undercard-1" and label_of(first, 4) == "Carmen: Puma"
  expect first.is_enabled("Undo")

  fourth = open_tab("/")
  expect fourth.address() == "/?match=main_event-5"
  fourth.click("Undercard")
  expect fourth.is_visible("No. 7")
  for _ in 0..6 { fourth.click("Previous match") }
  expect label_of(fourth, 4) == "Carmen: Puma"
}
