import test_tabs { css, wait }
import ./playing { label_of, open_undercard }

with test_tabs

test "the ring can be played from the keyboard" {
  tab = open_undercard()
  for key in ["left", "left", "2"] { tab.press(key) }
  expect label_of(tab, 8) == "Marta: Puma" and tab.is_focused(css("#wrestler-8"))
  for key in ["up", "q", "t"] { tab.press(key) }
  expect label_of(tab, 4) == "Carmen: Puma, Lightning or Twister"
  tab.press("backspace")
  expect label_of(tab, 4) == "Carmen: no move yet"
  tab.press("ctrl+z")
  expect label_of(tab, 4) == "Carmen: Puma, Lightning or Twister"
  tab.press("ctrl+shift+z")
  expect label_of(tab, 4) == "Carmen: no move yet"
}

test "keys change nothing when nobody is selected, or a named wrestler is" {
  tab = open_undercard()
  for key in ["1", "left", "right", "1", "w", "backspace"] { tab.press(key) }
  expect label_of(tab, 10) == "Benita: Puma (given)" and tab.is_disabled("Undo")
}

test "Space on a wrestler doesn't scroll the ring away" {
  tab = open_undercard()
  tab.resize(800, 500)
  tab.press("left")
  before = tab.bounding_box(css("main"))
  tab.press("space")
  wait(1s)
  expect tab.bounding_box(css("main")) == before
}
