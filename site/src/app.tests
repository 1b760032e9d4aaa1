import test_tabs { css, open_tab }
import ./playing { label_of, open_undercard, pick }

with test_tabs

test "the help opens, keeps its keys from the ring, and closes" {
  tab = open_undercard()
  pick(tab, 4)
  tab.click("How to play")
  tab.press("1")
  expect tab.count(css("dialog")) == 1
  tab.click("Back to the ring")
  expect tab.count(css("dialog")) == 0 and label_of(tab, 4) == "Carmen: no move yet"
}

test "random presses never break the page" {
  tab = open_tab("/")
  tab.run_random_steps(150)
}
