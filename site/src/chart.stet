// The chart of which move beats which.
import json { Json }
import ./moves { Move, MoveSet, no_moves, only }

// How a bout ends, as one of its two wrestlers sees it.
pub type Outcome = win | loss | draw

// The chart has an entry for each two different moves.
pub data Pairing { first: Move, second: Move }
Pairing is Json

pub const pairings: List<Pairing> = Move.all.flat_map(first => {
  Move.all.filter(second => Int(first) < Int(second)).map(second => Pairing { first, second })
})

// None is listed twice, so none is counted twice.
claim every pairing in pairings { pairings.count(other => other == pairing) == 1 }

// `victims` has the moves that each move beats.
pub type Chart { victims: [MoveSet; 5] }
  claim every move: Move { not @beats(move, move) }
  claim every a: Move {
    every b: Move { a == b or @beats(a, b) != @beats(b, a) }
  }
  claim every move: Move { @victims_of(move).size() == 2 }

// Seats the moves in a circle, where each beats the next two. All 24 charts can be made this way.
// It's none unless the circle has each move once.
pub fn Chart.from_circle(circle: [Move; 5]) -> Chart? {
  var victims = [no_moves; 5]
  for seat, move in circle {
    victims[Int(move)] = only(circle[(seat + 1) % 5]).plus(circle[(seat + 2) % 5])
  }

  Chart.of(victims)
}

pub fn Chart.of(victims: [MoveSet; 5]) -> Chart? {
  claim (result is not none) == every move: Move { is_fair(victims, move) }
  claim if result is some(chart) {
    every move: Move { chart.victims_of(move) == victims[Int(move)] }
  }

  if not Move.all.all(move => is_fair(victims, move)) { return none }
  Chart { victims }
}

fn is_fair(victims: [MoveSet; 5], move: Move) -> Bool {
  own = victims[Int(move)]
  own.size() == 2
    and not own.has(move)
    and Move.all.all(other => other == move or own.has(other) != victims[Int(other)].has(move))
}

pub fn Chart.victims_of(self, move: Move) -> MoveSet { @victims[Int(move)] }

pub fn Chart.beats(self, winner: Move, loser: Move) -> Bool { @victims_of(winner).has(loser) }

pub fn Chart.outcome(self, mine: Move, theirs: Move) -> Outcome {
  claim (result == :draw) == (mine == theirs)
  claim (result == :win) == @beats(mine, theirs)
  claim (result == :loss) == @beats(theirs, mine)

  if mine == theirs { :draw } else if @beats(mine, theirs) { :win } else { :loss }
}

pub proof fn each_beats_two_and_loses_to_two(chart: Chart, move: Move) {
  claim Move.all.count(other => chart.beats(move, other)) == 2
  claim Move.all.count(other => chart.beats(other, move)) == 2
}

pub proof fn same_victims(one: Chart, other: Chart) {
  require every move: Move { one.victims_of(move) == other.victims_of(move) }
  claim one == other
}
