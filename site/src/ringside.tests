import test_tabs
import ./playing { give, open_undercard }

with test_tabs

test "the standing counts what's left, or else the clues that are broken" {
  tab = open_undercard()
  expect tab.is_visible("11 wrestlers and 8 arrows of the chart to go.")
  give(tab, 1, "Lightning")
  tab.click("Condor or Twister?")
  expect tab.is_visible("10 wrestlers and 7 arrows of the chart to go.")

  // Dina's victory needs Twister to beat Puma, and Nina is left with no way to avoid a win.
  tab.click("Puma or Twister?")
  expect tab.is_visible("2 clues can’t be met as things stand. Look for the red marks.")
}
