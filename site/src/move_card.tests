import test_tabs { css }
import ./playing { give, label_of, open_undercard, pick }

with test_tabs

test "a move can't be chosen until a wrestler is, and a named wrestler keeps hers" {
  tab = open_undercard()
  expect tab.is_disabled("Puma")
  pick(tab, 0)
  expect tab.is_disabled("Puma") and tab.is_disabled("Cross out Puma") and tab.is_disabled("Erase")
  expect tab.is_visible("Her move is given")
  pick(tab, 1)
  expect not tab.is_disabled("Puma")
}

test "choosing a move dresses her in it, and choosing it again takes it back" {
  tab = open_undercard()
  give(tab, 4, "Puma")
  expect label_of(tab, 4) == "Carmen: Puma" and tab.count(css("#wrestler-4 .move-puma")) == 1
  tab.click("Puma")
  expect label_of(tab, 4) == "Carmen: no move yet"
}

test "crossing out leaves the other moves on her skirt, and the last can't be crossed out" {
  tab = open_undercard()
  pick(tab, 4)
  for move in ["Condor", "Lightning", "Volcano"] { tab.click("Cross out {move}") }
  expect label_of(tab, 4) == "Carmen: Puma or Twister"
  expect tab.count(css("#wrestler-4 .pencil")) == 2
  expect tab.count(css("#wrestler-4 .pencil .move-twister")) == 1
  tab.click("Cross out Puma")
  expect label_of(tab, 4) == "Carmen: Twister" and tab.is_disabled("Cross out Twister")
  tab.click("Erase")
  expect label_of(tab, 4) == "Carmen: no move yet"
}

test "the card counts the selected wrestler's bouts" {
  tab = open_undercard()
  pick(tab, 9)
  expect tab.texts(css(".record"))
    == ["Her hat says 4 wins. Bouts: 1 won, 1 lost, 1 drawn, 3 open."]
  pick(tab, 14)
  expect tab.texts(css(".record")) == ["Her hat says 2 wins. Bouts: 1 won, 1 lost, 4 open."]
}
