test "each level gets the clues that it promises" {
  level = each(Level.all)
  puzzle = set_puzzle(Billing { level, number: each(1..=4) })
  clues = puzzle.clues
  expect Set.of(clues).size == clues.size
  expect clues.count(clue => clue is :named(_, _)) == level.named
  expect clues.count(clue => clue is :wins(_, _)) == level.counted
  expect clues.count(clue => clue is :victory(_, _) | :draw(_, _)) == level.bouts
  expect clues.count(clue => clue is :charted(_, _)) == level.charted
  expect Move.all.all(move => clues.has(:two_each(move)))
  expect Set.of(puzzle.answer.moves).size == 5
  expect deduce_at_sight(puzzle.ring, clues).are_complete() != level.needs_pencil
}

fn all_charts() -> List<Chart> {
  var charts = List<Chart>()
  for code in 0..625 {
    seats = [1, 5, 25, 125].map(unit => Move.all[code / unit % 5])
    circle = [Move.condor, seats[0], seats[1], seats[2], seats[3]]
    charts.push(Chart.from_circle(circle) else continue)
  }

  charts
}

test "trying every chart and every move finds one answer to a warm-up" {
  puzzle = set_puzzle(Billing { level: :warm_up, number: each(1..=20) })
  unnamed = puzzle.ring.wrestlers().filter(wrestler => not puzzle.is_named(wrestler))
  charts = all_charts()
  expect Set.of(charts).size == 24 and unnamed.size == 3

  var found = 0, answer = copy puzzle.answer
  for chart in charts {
    answer.chart = chart
    for code in 0..125 {
      for i, wrestler in unnamed { answer.moves[wrestler] = Move.all[code / 5.pow(i) % 5] }
      if answer.fits(puzzle.ring, puzzle.clues) { found += 1 }
    }
  }

  expect found == 1
}
