import random
import test_tabs { BrowserTab, css, open_tab, wait }
import ./playing {
  label_of, open_match, open_undercard, pick, question_of, sheet_of, solve_by_hints,
}

with test_tabs

test "the ring can be played from the keyboard" {
  tab = open_undercard()
  for key in ["left", "left", "2"] { tab.press(key) }
  expect label_of(tab, 8) == "Marta: Puma" and tab.is_focused(css("#wrestler-8"))
  for key in ["up", "q", "t"] { tab.press(key) }
  expect label_of(tab, 4) == "Carmen: Puma, Lightning or Twister"
  tab.press("backspace")
  expect label_of(tab, 4) == "Carmen: no move yet"
  tab.press("ctrl+z")
  expect label_of(tab, 4) == "Carmen: Puma, Lightning or Twister"
  tab.press("ctrl+shift+z")
  expect label_of(tab, 4) == "Carmen: no move yet"
}

test "keys change nothing when nobody is selected, or a named wrestler is" {
  tab = open_undercard()
  for key in ["1", "left", "right", "1", "w", "backspace"] { tab.press(key) }
  expect label_of(tab, 10) == "Benita: Puma (given)" and tab.is_disabled("Undo")
}

test "Space on a wrestler doesn't scroll the ring away" {
  tab = open_undercard()
  tab.resize(800, 500)
  tab.press("left")
  before = tab.bounding_box(css("main"))
  tab.press("space")
  wait(1s)
  expect tab.bounding_box(css("main")) == before
}

// These are parts of a drawing, so the browser gives them none of a button's ways.
const drawn_button = `[role="button"]:focus`

test "on every drawn button that Tab reaches, a held Enter or Space does what one click does" {
  set_time_limit(120s)
  key = each("enter", "space")
  (typed, clicked) = (open_tab("/"), open_tab("/", browser: "with a mouse"))
  for tab in [typed, clicked] { tab.resize(800, 400) }
  var tried = Set<Text>()
  for _ in 0..40 {
    for tab in [typed, clicked] { tab.press("tab") }
    if typed.count(css(drawn_button)) == 0 { continue }
    tried.add(typed.attribute(css(drawn_button), "id") else panic("a drawn button has an id"))
    typed.key_down(key)
    typed.key_repeat(key)
    typed.key_up(key)
    clicked.fire_event(css(drawn_button), "click")
    wait(300ms)
    expect sheet_of(typed) == sheet_of(clicked)
    expect typed.bounding_box(css("main")) == clicked.bounding_box(css("main"))
  }

  // There's one stop in the ring, and one for each entry of the chart.
  expect tried.size == 11
}

test "the focus still shows once the ring has been solved from the keyboard" {
  tab = open_match("warm_up-1")
  for key in ["left", "left"] { tab.press(key) }
  solve_by_hints(tab)
  expect tab.is_focused(css("#wrestler-2"))
  expect tab.is_visible(css("#wrestler-2 .focus-ring"))
}

test "a wrestler is ringed just while she has the keyboard's focus, whoever is selected" {
  set_time_limit(120s)
  tab = open_match("warm_up-1")
  is_solved = each(false, true)
  if is_solved { solve_by_hints(tab) }
  keys = ["left", "right", "up", "down", "tab", "shift+tab", "1", "h"]
  var rng = random.new(1)
  for _ in 0..40 {
    tab.press(keys[rng.below(keys.size)])
    for wrestler in 0..7 {
      expect tab.is_visible(css("#wrestler-{wrestler} .focus-ring"))
        == tab.is_focused(css("#wrestler-{wrestler}"))
    }
  }
}

// What each way of ending a trial leaves of the guess that Marta uses Puma.
const endings = [
  ("k", "Keep", "Marta: Puma"),
  ("d", "Drop", "Marta: no move yet"),
  ("o", "Rule it out", "Marta: Condor, Lightning, Twister or Volcano"),
]

test "keys start a trial and end it each way, and the focus stays in the ring" {
  (ending, _, left) = each(endings)
  tab = open_undercard()
  for key in ["left", "left", "i", "2", "i"] { tab.press(key) }
  expect question_of(tab) == "What if Marta uses Puma?" and tab.is_focused(css("#wrestler-8"))
  tab.press(ending)
  expect question_of(tab) is none and label_of(tab, 8) == left
  expect tab.is_focused(css("#wrestler-8"))
}

test "the keys that end a trial do nothing without one, nor O without a supposition" {
  tab = open_undercard()
  for key in ["k", "d", "o"] { tab.press(key) }
  expect tab.is_disabled("Undo")
  for key in ["i", "o"] { tab.press(key) }
  expect question_of(tab) is not none
}

test "a trial's buttons hand the focus on, and a held Enter presses just one of them" {
  set_time_limit(120s)
  (_, ending, left) = each(endings)
  tab = open_undercard()
  for key in ["left", "left"] { tab.press(key) }
  for (button, next) in [("What if", "Drop"), (ending, "What if")] {
    tab.focus(button)
    tab.key_down("enter")
    expect tab.is_focused(next)
    tab.key_repeat("enter")
    tab.key_up("enter")
    expect tab.is_focused(next)
    if next == "Drop" { tab.press("2") }
  }

  expect question_of(tab) is none and label_of(tab, 8) == left
}

test "when a key starts or ends a trial, the focus moves only if its button has gone or is disabled" {
  set_time_limit(120s)
  (focused, next) = each(
    ("Hint", "Drop"),
    ("Check", "Drop"),
    ("What if", "Drop"),
    ("Puma", "Drop"),
    ("Erase", "Drop"),
    ("Start over", "Start over"),
    ("Condor or Puma?", "Condor or Puma?"),
  )

  tab = open_undercard()
  for key in ["left", "left", "2"] { tab.press(key) }
  tab.press_in(focused, "i")
  expect tab.is_focused(next)
  tab.press("ctrl+z")
  expect tab.is_focused(if next == "Drop" { "What if" } else { next })
}

fn hold(tab: BrowserTab, key: Str) {
  tab.key_down(key)
  for _ in 0..3 { tab.key_repeat(key) }
  tab.key_up(key)
}

test "a move's key or H that's held down counts as one press" {
  tab = open_undercard()
  pick(tab, 4)
  hold(tab, "2")
  expect label_of(tab, 4) == "Carmen: Puma"
  tab.click("Undo")
  expect label_of(tab, 4) == "Carmen: no move yet" and tab.is_disabled("Undo")
  hold(tab, "h")
  expect tab.texts(css(".hint p"))
    == ["The arrow between Puma and Twister follows from what’s marked in pink."]
  expect tab.is_visible("Why?")
}
