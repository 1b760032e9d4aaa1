import test_tabs { css, role, wait }
import ./playing {
  blank_warm_up, entry, fill_chart, fill_ring, give, hats, is_solved, label_of, open_match,
  open_undercard, pick, solve_by_hints, start_over,
}

with test_tabs

// The first undercard's answer, and each wrestler's wins.
//
//       C L P          2 2 0
//      T P L P        3 1 4 0
//     V P L P T      0 1 4 2 2
//      T P V C        4 1 2 2
//       P T T          0 3 1
const final_hats = "2203140014224122031"

test "the wave waits for both the ring and the chart, and then crosses from left to right" {
  tab = open_undercard()
  fill_ring(tab)
  expect tab.is_visible("8 arrows of the chart to go.") and not is_solved(tab)
  fill_chart(tab)
  expect hats(tab) == "0".repeat(19) and tab.count(css(".bout")) == 0

  // The Volcano in the left corner loses to the Twisters above and below her.
  wait(1s)
  expect hats(tab) == "0001000000001000000" and tab.count(css(".bout .burst")) == 2
  expect tab.count(css("#wrestler-7 .losing")) == 1 and tab.count(css(".winning")) == 2

  wait(7s)
  expect hats(tab) == final_hats and tab.count(css(".bout")) == 42
  expect tab.is_visible("Silvia, Yola and Sara take golden hats, with 4 wins each.")
  expect tab.count(css(".hat.golden")) == 3 and tab.count(css("#wrestler-12 .golden")) == 1
}

test "a hat's number turns green once all of her bouts are settled and agree with it" {
  tab = open_undercard()
  fill_chart(tab)
  expect tab.count(css("#wrestler-7 .hat.met")) == 0
  give(tab, 8, "Puma")
  give(tab, 12, "Twister")
  expect tab.count(css("#wrestler-7 .hat.met")) == 1 and tab.count(css(".hat.met")) == 1
}

test "a full ring with one wrong move isn't celebrated" {
  tab = open_undercard()
  fill_ring(tab)
  give(tab, 16, "Condor")
  fill_chart(tab)
  expect not is_solved(tab) and tab.count(css("#wrestler-16 .hat.broken")) == 1
  give(tab, 16, "Puma")
  expect is_solved(tab)
}

test "the wave can be skipped and watched again, and a solved ring can't be spoiled" {
  tab = open_undercard()
  solve_by_hints(tab)
  tab.click("Skip to the end")
  pick(tab, 4)
  for key in ["1", "backspace", "ctrl+z", "h"] { tab.press(key) }
  tab.press_in(entry(:condor, :puma), "enter")
  expect hats(tab) == final_hats and label_of(tab, 4) == "Carmen: Puma"
  tab.click("Watch again")
  expect hats(tab) == "0".repeat(19)
}

test "leaving or starting over in the middle of the wave ends it" {
  tab = open_undercard()
  solve_by_hints(tab)
  wait(2s)
  if each(true, false) { tab.click("Warm-up") } else { start_over(tab) }
  first = hats(tab)
  wait(2s)
  expect hats(tab) == first and tab.count(css(".burst")) == 0 and tab.is_visible("Pick a wrestler")
}

test "a solved match earns one star, and is still solved when it's opened again" {
  tab = open_undercard()
  solve_by_hints(tab)
  start_over(tab)
  tab.click("Undo")
  tab.reload()
  expect tab.texts(css(".levels small")) == ["★1"] and hats(tab) == final_hats
  tab.click("Next ring")
  expect tab.address() == "/?match=undercard-2" and tab.is_visible("Pick a wrestler")
}

test "the page's hints solve a match at other levels too, and each match earns its level a star" {
  set_time_limit(120s)
  for code in ["warm_up-1", "main_event-2", "warm_up-9999"] {
    tab = open_match(code)
    solve_by_hints(tab)
    tab.close()
  }

  expect open_undercard().texts(css(".levels button"))
    == ["Warm-up ★2", "Undercard", "Main event ★1", "Title night"]
}

test "a level's last match has no next ring, and keeps its tick and one star when it's replayed" {
  set_time_limit(120s)
  tab = open_match("warm_up-9999")
  solve_by_hints(tab)
  tab.click("Skip to the end")
  expect tab.is_visible("Wara takes the golden hat, with 4 wins.")
  expect tab.texts(css(".result-card button")) == ["Watch again"] and tab.is_disabled("Next match")
  expect tab.is_visible(role(:img, "Solved"))
  for press in ["Start over", "Yes, start over"] { tab.click(press) }
  tab.reload()
  expect tab.is_visible(blank_warm_up) and tab.is_visible(role(:img, "Solved"))
  expect tab.texts(css(".levels small")) == ["★1"]
  solve_by_hints(tab)
  expect tab.texts(css(".levels small")) == ["★1"] and tab.is_visible("Warm-up ★1")
}

test "if another tab starts over in the middle of the wave, the clues are back at once" {
  (one, other) = (open_undercard(), open_undercard())
  solve_by_hints(one)
  wait(1s)
  start_over(other)
  wait(100ms)
  expect hats(one) == "2040044122031" and one.count(css(".bout.given")) == 7
}
