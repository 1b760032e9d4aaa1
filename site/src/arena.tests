import test_tabs { BrowserTab, css }
import ./playing { entry, fill_chart, fill_ring, give, hats, is_solved, open_undercard }
import ./shapes { arrow, equals_sign }
import ./words { name_of }

with test_tabs

test "the ring shows each number, named move and known result" {
  tab = open_undercard()
  expect tab.count(css(".wrestler")) == 19
  expect hats(tab) == "2040044122031"
  expect tab.count(css(".figure.named")) == 8 and tab.count(css(".bout.given")) == 7
  expect tab.attribute(css("#wrestler-5"), "aria-label") == "Silvia: Lightning (given), 4 wins"
  expect tab.count(css("#wrestler-5 .move-lightning")) == 1
  expect tab.attribute(css("#wrestler-4"), "aria-label") == "Carmen: no move yet"
}

test "an arrow stands between two wrestlers, and points at the loser" {
  tab = open_undercard()
  leftward = css(`.bout[aria-label="Dina beats Benita"]`)
  expect tab.attribute(leftward, "transform") == "translate(150.0 0.0) rotate(180)"
  downward = css(`.bout[aria-label="Yola beats Reyna"]`)
  expect tab.attribute(downward, "transform") == "translate(-25.0 43.3) rotate(120)"
}

test "a bout is drawn as soon as its result follows from the moves" {
  tab = open_undercard()
  draw = css(`.bout[aria-label="Rosa draws with Juana"]`)
  expect tab.count(draw) == 0
  give(tab, 1, "Condor")
  expect tab.count(draw) == 1
}

test "a known result turns red while the moves contradict it" {
  tab = open_undercard()
  give(tab, 1, "Puma")
  expect tab.attribute(css(".bout.broken"), "aria-label") == "Juana draws with Silvia"
  tab.click("Lightning")
  expect tab.count(css(".bout.broken")) == 0
}

test "a hat turns red once its number is out of reach" {
  tab = open_undercard()
  give(tab, 1, "Lightning")
  give(tab, 9, "Lightning")
  expect tab.count(css(".hat.broken")) == 0
  give(tab, 6, "Lightning")
  expect tab.count(css("#wrestler-5 .hat.broken")) == 1
  expect tab.attribute(css("#wrestler-5"), "aria-description") == "Her number can’t be met."
}

// The moves whose rows are red, and then the wrestlers whose hats are.
fn red_rows_and_hats(tab: BrowserTab) -> List<Text> {
  hats = List.filled_by(19, i => i).filter(i => tab.is_visible(css("#wrestler-{i} .hat.broken")))
  tab.texts(css("li.broken b")) + hats.map(name_of)
}

test "one backward arrow turns two rows red, and leaves the right hats green" {
  tab = open_undercard()
  fill_ring(tab)
  tab.click("Lightning or Twister?")
  fill_chart(tab)
  expect tab.is_visible("Twister beats Lightning")
  expect red_rows_and_hats(tab) == ["Lightning", "Twister"] and tab.count(css(".bout.broken")) == 0
  expect tab.count(css(".hat.met")) == 13 and not is_solved(tab)
}

test "under a red row, a hat is red only once the arrows put her number out of reach" {
  tab = open_undercard()
  for other in ["Twister", "Volcano"] { tab.click("Condor or {other}?") }
  expect red_rows_and_hats(tab) == ["Condor"] and tab.count(css(".bout.broken")) == 0
  expect tab.is_visible("1 clue can’t be met as things stand. Look for the red marks.")
  tab.click("Condor or Puma?")
  expect red_rows_and_hats(tab) == ["Condor", "Nina", "Leonor"]
  expect tab.count(css(".bout.broken")) == 0
}

test "a backward arrow that gives a wrestler an extra win turns just her hat red" {
  tab = open_undercard()
  fill_ring(tab)
  for _ in 0..2 { tab.click(entry(:condor, :puma)) }
  fill_chart(tab)
  expect tab.is_visible("Condor beats Puma")
  expect red_rows_and_hats(tab) == ["Condor", "Puma", "Leonor"]
}

test "a move whose row isn't red still has to beat two" {
  tab = open_undercard()
  give(tab, 6, "Volcano")
  expect red_rows_and_hats(tab) == ["Nina"]
}

test "a draw is an equals sign, and a win or a loss is an arrow" {
  tab = open_undercard()
  expect tab.attribute(css(`[aria-label="Juana draws with Silvia"] path`), "d") == equals_sign
  expect tab.attribute(css(`[aria-label="Yola beats Reyna"] path`), "d") == arrow
  expect tab.attribute(css(`[aria-label="Dina beats Benita"] path`), "d") == arrow
}

test "each skirt has the emblem that its move has in the chart" {
  tab = open_undercard()
  named = [(0, "condor"), (10, "puma"), (5, "lightning"), (3, "twister"), (7, "volcano")]
  for (wrestler, move) in named {
    expect tab.attribute(css("#wrestler-{wrestler} .emblem path"), "d")
      == tab.attribute(css(".star [data-move={move}] path"), "d")
  }
}
