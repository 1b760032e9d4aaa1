// Start over, and its question. Undo and Redo are in undo.tests.
import test_tabs { css, wait }
import ./playing {
  entry, give, label_of, open_match, open_undercard, pick, sheet_of, solve_by_hints, start_over,
}

with test_tabs

const question = "Start this ring over?"

test "Start over asks first, and can still be undone" {
  tab = open_undercard()
  give(tab, 4, "Puma")
  tab.click("Start over")
  tab.press("escape")
  expect label_of(tab, 4) == "Carmen: Puma"
  tab.reload()
  expect label_of(tab, 4) == "Carmen: Puma"
  tab.click("Start over")
  tab.click("Yes, start over")
  expect label_of(tab, 4) == "Carmen: no move yet"
  tab.click("Undo")
  expect label_of(tab, 4) == "Carmen: Puma"
}

test "with nothing written, Start over asks nothing, and leaves Redo alone" {
  tab = open_undercard()
  tab.click("Start over")
  expect not tab.is_visible(question)
  give(tab, 4, "Puma")
  for press in ["Undo", "Start over"] { tab.click(press) }
  expect not tab.is_visible(question) and tab.is_enabled("Redo")
}

type KindOfWork = move | cross | arrow | solved

test "Start over asks about any kind of work, and declining changes nothing" {
  set_time_limit(120s)
  tab = open_match("warm_up-1")
  pick(tab, 0)
  match each(KindOfWork.all) {
    :move => tab.click("Puma")
    :cross => tab.click("Cross out Puma")
    :arrow => tab.press_in(entry(:condor, :puma), "enter")
    :solved => solve_by_hints(tab)
  }

  tab.press("h")
  wait(10s)
  before = (sheet_of(tab), tab.texts(css("main")), tab.stored(:unsent, "progress"))
  for uses_escape in [true, false] {
    tab.click("Start over")
    expect tab.is_visible(question) and tab.is_focused("Keep my work")

    // The ring's keys are kept from it meanwhile.
    for key in ["1", "h", "ctrl+z"] { tab.press(key) }
    if uses_escape { tab.press("escape") } else { tab.click("Keep my work") }
    expect not tab.is_visible(question)
    expect (sheet_of(tab), tab.texts(css("main")), tab.stored(:unsent, "progress")) == before
  }
}

test "going back while Start over is asking erases neither match" {
  tab = open_undercard()
  give(tab, 4, "Puma")
  tab.click("Next match")
  tab.press_in(entry(:condor, :puma), "enter")
  second = sheet_of(tab)
  tab.click("Start over")
  tab.back()
  expect not tab.is_visible(question) and label_of(tab, 4) == "Carmen: Puma"
  tab.forward()
  expect sheet_of(tab) == second
}

test "what another tab writes while Start over is asking comes back with Undo too" {
  (one, other) = (open_undercard(), open_undercard())
  give(one, 4, "Puma")
  one.click("Start over")
  give(other, 8, "Twister")
  wait(1s)
  for press in ["Yes, start over", "Undo"] { one.click(press) }
  expect label_of(one, 4) == "Carmen: Puma" and label_of(one, 8) == "Marta: Twister"
}

test "if another tab starts over first, agreeing leaves nothing to undo" {
  (one, other) = (open_undercard(), open_undercard())
  give(one, 4, "Puma")
  one.click("Start over")
  start_over(other)
  wait(1s)
  one.click("Yes, start over")
  expect label_of(one, 4) == "Carmen: no move yet" and one.is_disabled("Undo")
}
