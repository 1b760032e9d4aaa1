import test_tabs { css, open_tab }

with test_tabs

test "the ring shows each number, named move and known result" {
  tab = open_tab("/")
  expect tab.count(css(".wrestler")) == 19
  expect tab.texts(css(".hat text")).join("") == "2040044122031"
  expect tab.count(css(".figure.named")) == 8 and tab.count(css(".bout.given")) == 7
  expect tab.attribute(css("#wrestler-5"), "aria-label") == "Silvia: Lightning (given), 4 wins"
  expect tab.count(css("#wrestler-5 .move-lightning")) == 1
  expect tab.attribute(css("#wrestler-4"), "aria-label") == "Carmen: no move yet"
}

test "an arrow stands between two wrestlers, and points at the loser" {
  tab = open_tab("/")
  leftward = css(`.bout[aria-label="Dina beats Benita"]`)
  expect tab.attribute(leftward, "transform") == "translate(150.0 0.0) rotate(180)"
  downward = css(`.bout[aria-label="Yola beats Reyna"]`)
  expect tab.attribute(downward, "transform") == "translate(-25.0 43.3) rotate(120)"
}
