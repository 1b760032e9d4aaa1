// Reads whole puzzles back from the drawing, as a player does, and compares them with their clues.
import test_tabs { BrowserTab, css, open_tab, wait }
import ./chart { pairings }
import ./clues { Clue }
import ./game { Game }
import ./levels { Billing, Level }
import ./moves { Move }
import ./playing { entry, entry_id, give, open_match, solve_by_hints }
import ./setter { set_puzzle }
import ./shapes { Point, arrow, equals_sign, polar }
import ./words { name_of }

with test_tabs

// The numbers in a transform, such as "translate(150.0 0.0) rotate(180)".
fn placing(tab: BrowserTab, selector: Str) -> List<F64> {
  transform = tab.attribute(css(selector), "transform") else panic("it isn't placed")
  transform.replace("(", " ").replace(")", " ").words().list().filter_map(word => word.to_float())
}

fn center_of(tab: BrowserTab, selector: Str) -> Point {
  numbers = placing(tab, selector)
  Point { x: numbers[0], y: numbers[1] }
}

fn gap(a: Point, b: Point) -> F64 { (a.x - b.x).hypot(a.y - b.y) }

fn spots(tab: BrowserTab) -> List<Point> {
  List.filled_by(tab.count(css(".wrestler")), wrestler => center_of(tab, "#wrestler-{wrestler}"))
}

fn read_wrestlers(tab: BrowserTab) -> List<Clue> {
  var clues = List<Clue>()
  for wrestler in 0..tab.count(css(".wrestler")) {
    for number in tab.texts(css("#wrestler-{wrestler} .hat text")) {
      clues.push(:wins(wrestler, number.to_int() else panic("a hat has a number")))
    }

    for move in Move.all {
      if tab.is_visible(css("#wrestler-{wrestler} .named.move-{move.name} .emblem")) {
        clues.push(:named(wrestler, move))
      }
    }
  }

  clues
}

// A mark belongs to the two wrestlers on either side of it. An arrow's loser is the one ahead.
fn read_bout(tab: BrowserTab, spots: [Point], mark: Str) -> Clue {
  center = center_of(tab, mark)
  sides = List.filled_by(spots.size, i => i).filter(i => gap(spots[i], center) < 51.0)
  [first, second] = sides else panic("a mark stands between two wrestlers")
  outline = tab.attribute(css("{mark} path"), "d")
  if outline == equals_sign { return :draw(first, second) }
  expect outline == arrow
  ahead = polar(50.0, placing(tab, mark)[2] / 360.0)
  if gap(spots[second].minus(center), ahead) < 1.0 { return :victory(first, second) }
  expect gap(spots[first].minus(center), ahead) < 1.0
  :victory(second, first)
}

fn read_bouts(tab: BrowserTab, kind: Str) -> List<Clue> {
  all_spots = spots(tab)
  marks =
    List.filled_by(tab.count(css(".bout")), i => { "{kind}:nth-child({all_spots.size + i + 1})" })

  marks.filter(mark => tab.is_visible(css(mark))).map(mark => read_bout(tab, all_spots, mark))
}

// An entry has its winner's color.
fn read_chart(tab: BrowserTab) -> List<Clue> {
  var clues = List<Clue>()
  for pairing in pairings {
    (a, b) = (pairing.first, pairing.second)
    given = "#{entry_id(a, b)}.given"
    if tab.is_visible(css("{given}.move-{a.name}")) { clues.push(:charted(a, b)) }
    if tab.is_visible(css("{given}.move-{b.name}")) { clues.push(:charted(b, a)) }
  }

  clues
}

fn expect_puzzle(tab: BrowserTab, billing: Billing) {
  drawn = read_wrestlers(tab) + read_bouts(tab, ".bout.given") + read_chart(tab)
  clues = set_puzzle(billing).clues.filter(clue => clue is not :two_each(_))
  expect Set.of(drawn) == Set.of(clues) and drawn.size == clues.size
}

test "every clue is drawn, and nothing else is drawn as given" {
  set_time_limit(120s)
  billing = Billing { level: each(Level.all), number: each(1, 2, 9999) }
  expect_puzzle(open_match(billing.code()), billing)
}

test "a match that's reached by the buttons is the one that its address gives a friend" {
  set_time_limit(120s)
  tab = open_match("undercard-1")
  for press in ["Main event", "Next match", "Title night", "Next match"] {
    tab.click(press)
    code = tab.address().strip_prefix("/?match=") else panic("the address names the match")
    expect_puzzle(tab, Billing.from_code(code) else panic("it's a match"))
  }

  expect_puzzle(open_tab(tab.address(), browser: "friend"), Billing {
    level: :title_night,
    number: 2,
  })
}

test "in a ring full of mistakes, every clue is still drawn, and just the broken ones are red" {
  set_time_limit(120s)
  billing = Billing { level: :title_night, number: 1 }
  tab = open_match(billing.code())
  var game = Game(set_puzzle(billing))
  for wrestler in 0..37 {
    if game.puzzle.is_named(wrestler) { continue }
    move = Move.all[wrestler % 5]
    game.choose(wrestler, move)
    give(tab, wrestler, move.title)
  }

  for pairing in pairings {
    game.cycle_entry(pairing.first, pairing.second)
    tab.press_in(entry(pairing.first, pairing.second), "enter")
  }

  expect_puzzle(tab, billing)
  red_hats = read_wrestlers(tab).filter(clue => {
    clue is :wins(wrestler, _) and tab.is_visible(css("#wrestler-{wrestler} .hat.broken"))
  })

  red_rows = Move.all.filter(move => tab.is_visible(css("li.broken.move-{move.name}")))
  red_bouts = read_bouts(tab, ".bout.broken")
  red = red_hats + red_bouts + red_rows.map(move => Clue.two_each(move))
  expect Set.of(red) == Set.of(game.broken_clues())
  expect not (red_hats.is_empty() or red_bouts.is_empty() or red_rows.is_empty())
}

test "every clue is told to a screen reader too" {
  billing = Billing { level: each(Level.all), number: 1 }
  tab = open_match(billing.code())
  for clue in set_puzzle(billing).clues {
    label = match clue {
      :named(wrestler, move) => `^="` + "{name_of(wrestler)}: {move.title} (given)"
      :wins(wrestler, count) =>
        `^="` + "{name_of(wrestler)}: " + `"][aria-label*="` + ", {count} win"
      :victory(winner, loser) => `="` + "{name_of(winner)} beats {name_of(loser)}"
      :draw(first, second) => `="` + "{name_of(first)} draws with {name_of(second)}"
      :charted(winner, loser) => `="` + "{winner.title} beats {loser.title} (given)"
      :two_each(_) => continue
    }

    expect tab.count(css("[aria-label{label}\"]")) == 1
  }
}

test "wrestlers are drawn side by side just when they're neighbors" {
  billing = Billing { level: each(Level.all), number: 1 }
  ring = set_puzzle(billing).ring
  drawn = spots(open_match(billing.code()))
  expect drawn.size == ring.size()
  for a in ring.wrestlers() {
    near = ring.wrestlers().filter(b => b != a and gap(drawn[a], drawn[b]) < 150.0)
    expect near == ring.neighbors[a]
  }
}

test "after the largest ring's wave, every move, bout and number is drawn, and the champions too" {
  set_time_limit(120s)
  tab = open_match("title_night-1")
  solve_by_hints(tab)
  wait(10s)
  puzzle = set_puzzle(Billing { level: :title_night, number: 1 })
  (ring, answer) = (puzzle.ring, puzzle.answer)
  bouts = read_bouts(tab, ".bout")
  expect Set.of(bouts).size == 90 and answer.fits(ring, bouts)
  for wrestler, move in answer.moves {
    wins = bouts.count(bout => bout is :victory(winner, _) and winner == wrestler)
    expect tab.texts(css("#wrestler-{wrestler} .move-{move.name} .hat text")) == ["{wins}"]
    expect tab.is_visible(css("#wrestler-{wrestler} .hat.golden")) == (wins == 5)
  }

  expect tab.texts(css(".result-card p"))
    == ["Ximena and Hilda take golden hats, with 5 wins each."]
}
