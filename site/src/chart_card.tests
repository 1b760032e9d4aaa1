import test_tabs { BrowserTab, css }
import ./playing { entry, entry_id, open_undercard }

with test_tabs

fn rows(tab: BrowserTab) -> List<Text> { tab.texts(css(".chart-card li")) }

fn arrow_of(tab: BrowserTab, first: Move, second: Move) -> Text? {
  tab.attribute(entry(first, second), "aria-label")
}

test "the chart begins mostly blank" {
  tab = open_undercard()
  expect tab.is_visible("2 of 10") and tab.count(css(".entry text")) == 8
  expect rows(tab) == [
    "Condor beats Lightning",
    "Puma beats",
    "Lightning beats",
    "Twister beats Volcano",
    "Volcano beats",
  ]
}

test "an entry goes one way, then the other, and then blank, and its arrow points at the loser" {
  tab = open_undercard()
  pointer = css("#{entry_id(:lightning, :twister)} path")

  // Lightning is at the bottom right, and Twister is at the bottom left.
  tab.click("Lightning or Twister?")
  expect tab.attribute(pointer, "transform") == "rotate(180) scale(1.3)"
  expect rows(tab)[2] == "Lightning beats Twister" and tab.is_visible("3 of 10")
  tab.click("Lightning beats Twister")
  expect tab.attribute(pointer, "transform") == "rotate(0) scale(1.3)"
  expect rows(tab)[2..4] == ["Lightning beats", "Twister beats Lightning Volcano"]
  tab.press_in(entry(:lightning, :twister), "enter")
  expect arrow_of(tab, :lightning, :twister) == "Lightning or Twister?"
}

test "a key that's held down turns an entry once" {
  tab = open_undercard()
  tab.focus("Condor or Puma?")
  tab.key_down("space")
  tab.key_repeat("space")
  expect arrow_of(tab, :condor, :puma) == "Condor beats Puma"
}

test "a given entry can't be turned" {
  tab = open_undercard()
  tab.press_in(entry(:twister, :volcano), "enter")
  expect arrow_of(tab, :twister, :volcano) == "Twister beats Volcano (given)"
    and tab.is_disabled("Undo")
}

test "an entry decides every bout between its two moves" {
  tab = open_undercard()
  bout = css(`.bout[aria-label="Rosa beats Wara"]`)
  expect tab.count(bout) == 0
  tab.click("Condor or Twister?")
  expect tab.count(bout) == 1
}

test "a move with three victims is called out" {
  tab = open_undercard()
  for other in ["Puma", "Twister"] { tab.click("Condor or {other}?") }
  expect tab.texts(css("li.broken")) == ["Condor wins too many Puma Lightning Twister"]
}

test "a move that loses to three is called out" {
  tab = open_undercard()
  for blank in ["Condor or Volcano?", "Puma or Volcano?"] { tab.click(blank) }
  expect tab.texts(css("li.broken")) == ["Volcano loses too many"]
}

test "a line's tip touches the loser, whose medal is in the winner's row and on its button" {
  tab = open_undercard()

  // Condor, at the top, beats Lightning, at the bottom right.
  expect tab.attribute(css(".line.move-condor .tip"), "transform")
    == "translate(69.4 95.5) rotate(72)"
  expect tab.count(css("li.move-twister [data-move=volcano]")) == 1
  tab.resize(390, 800)
  expect tab.attribute(css(".column.move-twister .victim g"), "data-move") == "volcano"
}
