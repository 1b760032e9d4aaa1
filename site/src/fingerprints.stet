// Short records of puzzles, by which the checks notice if a match has changed. The page doesn't use
// them.
import codec
import sha256 { Sha256 }
import ./moves { Move }
import ./puzzle { Puzzle }

fn initial(move: Move) -> Str { move.title[..1] }

// All that makes a puzzle, whatever the order of its clues. It has each wrestler's move, in
// capitals if it's named, then her number, the known bouts, the given entries and the whole chart.
fn portrait(puzzle: Puzzle) -> List<Text> {
  var moves = puzzle.answer.moves.map(move => initial(move).lower_ascii())
  var numbers: List<Text> = List.filled(moves.size, ".")
  var bouts = List<Text>(), entries = List<Text>()
  for clue in puzzle.clues {
    match clue {
      :named(wrestler, move) => moves[wrestler] = initial(move)
      :wins(wrestler, count) => numbers[wrestler] = "{count}"
      :victory(winner, loser) => bouts.push("{winner}>{loser}")
      :draw(a, b) => bouts.push("{min(a, b)}={max(a, b)}")
      :charted(winner, loser) => entries.push("{initial(winner)}>{initial(loser)}")
      :two_each(_) => continue
    }
  }

  chart = Move.all.map(move => {
    "{initial(move)}>{puzzle.answer.chart.victims_of(move).list().map(initial).join("")}"
  })

  [
    moves.join(""),
    numbers.join(""),
    bouts.sorted().join(" "),
    entries.sorted().join(" "),
    chart.join(" "),
  ]
}

pub fn fingerprint(puzzles: [Puzzle]) -> Text {
  var hash = Sha256()
  for puzzle in puzzles { hash.add("{portrait(puzzle).join("\n")}\n") }
  codec.hex(hash.digest()[..8])
}
