// Once a ring is solved, its bouts play out in a wave from left to right, a column to a beat.
import ./moves { Move }
import ./puzzle { Puzzle }
import ./ring { Ring, Wrestler }

// How far across the ring a wrestler stands, in half steps from the middle.
fn across(ring: Ring, wrestler: Wrestler) -> Int {
  2 * Int(ring.places[wrestler].column) + ring.places[wrestler].row
}

// The beat on which two neighbors meet. The first is 1.
pub fn beat_of(ring: Ring, a: Wrestler, b: Wrestler) -> Int {
  claim if ring.neighbors[a].has(b) { 1 <= result <= last_beat(ring) }

  across(ring, a) + across(ring, b) + 4 * Int(ring.radius)
}

pub fn last_beat(ring: Ring) -> Int { 8 * Int(ring.radius) - 1 }

// Those whom a wrestler meets on this beat.
pub fn rivals_on(ring: Ring, wrestler: Wrestler, beat: Int) -> List<Wrestler> {
  ring.neighbors[wrestler].filter(rival => beat_of(ring, wrestler, rival) == beat)
}

// The moves that win on this beat, from the top of the ring to the bottom.
pub fn winning_moves(puzzle: Puzzle, beat: Int) -> List<Move> {
  winners = puzzle.ring.wrestlers().filter(wrestler => {
    wins_by(puzzle, wrestler, beat) > wins_by(puzzle, wrestler, beat - 1)
  })

  winners.map(wrestler => puzzle.answer.moves[wrestler])
}

// How many bouts a wrestler has won by the end of this beat.
pub fn wins_by(puzzle: Puzzle, wrestler: Wrestler, beat: Int) -> Int {
  // The wave begins with no wins, and leaves no bout out.
  claim if beat <= 0 { result == 0 }
  claim if beat >= last_beat(puzzle.ring) { result == puzzle.answer.wins(puzzle.ring, wrestler) }

  puzzle.ring.neighbors[wrestler].count(rival => {
    beat_of(puzzle.ring, wrestler, rival) <= beat and puzzle.answer.outcome(wrestler, rival) == :win
  })
}

pub fn most_wins(puzzle: Puzzle) -> Int {
  claim every wrestler in 0..puzzle.ring.size() {
    puzzle.answer.wins(puzzle.ring, wrestler) <= result
  }

  claim any wrestler in 0..puzzle.ring.size() {
    puzzle.answer.wins(puzzle.ring, wrestler) == result
  }

  puzzle.ring.wrestlers().map(wrestler => puzzle.answer.wins(puzzle.ring, wrestler)).max() else 0
}

pub fn champions(puzzle: Puzzle) -> List<Wrestler> {
  claim every wrestler: Wrestler {
    result.has(wrestler)
      == (wrestler < puzzle.ring.size()
        and puzzle.answer.wins(puzzle.ring, wrestler) == most_wins(puzzle))
  }

  most = most_wins(puzzle)
  puzzle.ring.wrestlers().filter(wrestler => puzzle.answer.wins(puzzle.ring, wrestler) == most)
}
