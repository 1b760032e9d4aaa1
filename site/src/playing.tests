// Helpers for page tests. Most play the first undercard, which begins like this, with numbers from
// hats and letters for the moves that are named. Wrestlers are numbered from 0, in reading order.
//
//        C    2    0
//     T    .    L4   0
//  V0   .    4    P    T
//     4    1    V2   C2
//        0    3    1
import json
import random { Rng }
import test_tabs { BrowserTab, css, open_tab }
import ./levels { Billing, Level }
import ./moves { Move }

// The sound is off, since a test that makes any has to run in Chromium, which is much slower.
pub fn open_match(code: Str) -> BrowserTab {
  tab = open_tab("/?match={code}")
  tab.store(:local, "muted", "true")
  tab
}

pub fn open_undercard() -> BrowserTab { open_match("undercard-1") }

// How any warm-up stands before anything is written on it.
pub const blank_warm_up = "3 wrestlers and 7 arrows of the chart to go."

// Reloads the page for a player who has so many stars at each level.
pub fn award_stars(tab: BrowserTab, stars: Size) {
  solved = Level.all.flat_map(level => List.filled_by(stars, i => Billing { level, number: i + 1 }))
  tab.store(:unsent, "progress", `{"solved":` + json.encode(solved) + "}")
  tab.reload()
  expect tab.count(css(".levels small")) == if stars == 0 { 0 } else { 4 }
}

pub fn pick(tab: BrowserTab, wrestler: Int) { tab.click(css("#wrestler-{wrestler}")) }

pub fn give(tab: BrowserTab, wrestler: Int, move: Str) {
  pick(tab, wrestler)
  tab.click(move)
}

pub fn label_of(tab: BrowserTab, wrestler: Int) -> Text {
  tab.attribute(css("#wrestler-{wrestler}"), "aria-label") else panic("every wrestler has a label")
}

// The numbers on the hats, in reading order.
pub fn hats(tab: BrowserTab) -> Text { tab.texts(css(".arena .hat text")).join("") }

// The first move is the one that comes earlier in `Move.all`.
pub fn entry_id(first: Move, second: Move) -> Text { "entry-{first.name}-{second.name}" }

// An entry's circle in the chart, whichever way its arrow points.
pub fn entry(first: Move, second: Move) -> Text { css("#{entry_id(first, second)}") }

// Gives everyone on the first undercard her right move.
pub fn fill_ring(tab: BrowserTab) {
  for wrestler in [1, 9] { give(tab, wrestler, "Lightning") }
  for wrestler in [2, 4, 6, 8, 13, 16] { give(tab, wrestler, "Puma") }
  for wrestler in [12, 17, 18] { give(tab, wrestler, "Twister") }
}

// Sets the first undercard's blank entries as its answer has them.
pub fn fill_chart(tab: BrowserTab) {
  for circle in [entry(:condor, :twister), entry(:puma, :volcano), entry(:lightning, :twister)] {
    tab.click(circle)
  }

  for circle in [
    entry(:condor, :puma),
    entry(:condor, :volcano),
    entry(:puma, :lightning),
    entry(:puma, :twister),
    entry(:lightning, :volcano),
  ] {
    for _ in 0..2 { tab.click(circle) }
  }
}

// Presses Start over, and agrees if it asks.
pub fn start_over(tab: BrowserTab) {
  tab.click("Start over")
  if tab.is_visible(css("dialog")) { tab.click("Yes, start over") }
}

pub fn is_solved(tab: BrowserTab) -> Bool { tab.count(css(".result-card")) == 1 }

pub fn is_wave_playing(tab: BrowserTab) -> Bool { tab.is_visible("Everyone in the ring!") }

pub fn is_wave_over(tab: BrowserTab) -> Bool { tab.is_visible("¡Bravo! You’ve solved it.") }

// Presses the hint's key until the wave starts.
pub fn solve_by_hints(tab: BrowserTab) {
  var presses = 0
  while not is_solved(tab) {
    tab.press("h")
    presses += 1
    expect presses < 1000
  }
}

// The match, and all that's written on it.
pub fn sheet_of(tab: BrowserTab) -> List<Text> {
  wrestlers = List.filled_by(tab.count(css(".wrestler")), wrestler => label_of(tab, wrestler))
  [tab.address()] + wrestlers + tab.texts(css(".chart-card li"))
}

// Makes one of a few presses on the first two undercards, so that a sheet often comes round again.
pub fn press_anything(tab: BrowserTab, edit rng: Rng) {
  match rng.below(8) {
    0 => tab.press_in(css("#wrestler-4"), "2")
    1 => tab.press_in(css("#wrestler-4"), "q")
    2 => tab.press_in(entry(:condor, :twister), "enter")
    3 => tab.press("backspace")
    4 => tab.press("ctrl+z")
    5 => tab.press("ctrl+shift+z")
    6 => start_over(tab)
    else =>
      tab.click(if tab.is_disabled("Previous match") { "Next match" } else { "Previous match" })
  }
}

pub fn cross_out(tab: BrowserTab, wrestler: Int, move: Str) {
  give(tab, wrestler, "Cross out {move}")
}

// What the page asks, if a trial is open.
pub fn question_of(tab: BrowserTab) -> Text? { tab.texts(css(".supposition")).first() }

// What Check says, if that's on show. A screen reader says whatever appears in a status.
pub fn count_of(tab: BrowserTab) -> Text? { tab.texts(css(`[role="status"] .count`)).first() }
