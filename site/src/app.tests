import test_tabs { css, open_tab, wait }
import ./playing {
  award_stars, count_of, entry, give, is_wave_over, label_of, open_match, open_undercard, pick,
  solve_by_hints,
}

with test_tabs

test "the README's first deductions go as it says" {
  tab = open_tab("/")
  tab.store(:local, "muted", "true")
  expect List.filled_by(7, wrestler => label_of(tab, wrestler)) == [
    "Rosa: no move yet, 0 wins",
    "Juana: no move yet",
    "Elena: no move yet, 2 wins",
    "Wara: Twister (given), 2 wins",
    "Carmen: Condor (given), 1 win",
    "Silvia: Puma (given)",
    "Nina: Volcano (given), 2 wins",
  ]

  for clue in ["Wara beats Nina", "Lightning beats Volcano (given)", "Juana draws with Carmen"] {
    expect tab.is_visible(css(`[aria-label="` + clue + `"]`))
  }

  expect tab.is_visible("3 wrestlers and 7 arrows of the chart to go.")
  tab.click(entry(:twister, :volcano))
  expect tab.is_visible("3 wrestlers and 6 arrows of the chart to go.")
  for circle in [entry(:condor, :volcano), entry(:puma, :volcano)] {
    for _ in 0..2 { tab.click(circle) }
  }

  expect tab.is_visible("3 wrestlers and 4 arrows of the chart to go.")
  give(tab, 1, "Condor")
  expect tab.is_visible("2 wrestlers and 4 arrows of the chart to go.")
  tab.click("Check")
  expect count_of(tab) == "No mistakes so far."
}

test "the help opens, keeps its keys from the ring, and closes" {
  tab = open_undercard()
  pick(tab, 4)
  tab.click("How to play")
  tab.press("1")
  expect tab.count(css("dialog")) == 1
  tab.click("Back to the ring")
  expect tab.count(css("dialog")) == 0 and label_of(tab, 4) == "Carmen: no move yet"
}

test "the help says what red and green mean on a hat" {
  tab = open_undercard()
  tab.click("How to play")
  expect tab.has_text(css("dialog"), each("A hat turns red when", "Her number turns green when"))
}

test "the help explains trials, and lists their keys" {
  tab = open_undercard()
  for press in ["How to play", "Keys"] { tab.click(press) }
  for words in ["What if starts a trial", "Rule it out takes it all back", "Drop the trial"] {
    expect tab.has_text(css("dialog"), words)
  }
}

test "the help explains Check, and lists its key" {
  tab = open_undercard()
  for press in ["How to play", "Keys"] { tab.click(press) }
  for words in [
    "Check counts your mistakes",
    "no Hint or Check until",
    "Check: count my mistakes",
  ] {
    expect tab.has_text(css("dialog"), words)
  }
}

test "sound stays off once it's turned off" {
  tab = open_tab("/")
  tab.click("Turn sound off")
  tab.reload()
  tab.click("Turn sound on")
  expect tab.is_visible("Turn sound off")
}

test "a ring can be solved and celebrated with the sound on" {
  set_time_limit(120s)
  tab = open_tab("/")
  give(tab, 1, "Condor")
  solve_by_hints(tab)
  wait(6s)
  expect is_wave_over(tab)
}

test "random presses never break the page" {
  set_time_limit(120s)
  tab = open_tab("/")
  tab.run_random_steps(80)
}

test "the largest ring fits the width of a phone, a tablet and a laptop" {
  set_time_limit(120s)
  tab = open_tab("/?match=title_night-1")
  width = each(360, 820, 1000, 1360)
  tab.resize(width, 800)
  for part in ["#wrestler-15", "#wrestler-21", ".levels", ".move-card", ".chart-card"] {
    if width == 360 and part == ".chart-card" { tab.click("Chart") }
    box = tab.bounding_box(css(part))
    expect box.x >= 0.0 and box.x + box.width <= F64(width)
  }
}

test "the last level is still on a phone's screen once stars have been earned" {
  tab = open_match("title_night-9999")
  award_stars(tab, 12)
  tab.resize(360, 740)
  box = tab.bounding_box("Title night ★12")
  expect box.x + box.width <= 360.0
}

// The page clips what doesn't fit, so nobody could scroll to it.
test "every button is within the screen's width, however many stars there are" {
  set_time_limit(120s)
  tab = open_match("title_night-9999")
  award_stars(tab, each(0, 1, 99, 9999))
  tab.press("h")
  if each(false, true) { tab.click("What if") }
  for width in [320, 360, 390, 412, 639, 640, 820, 1119, 1120, 1280] {
    for height in [360, 1200] {
      tab.resize(width, height)
      for box in tab.bounding_boxes(css(`button, [role="button"]`)) {
        expect box.x >= 0.0 and box.x + box.width <= F64(width)
      }
    }
  }
}
