// A finished ring, and what each kind of clue says about one.
import ./chart { Chart, Outcome }
import ./moves { Move }
import ./ring { Bout, Ring, Wrestler }

// A chart, and a move for each wrestler.
pub data Answer { chart: Chart, moves: List<Move> }

pub fn Answer.outcome(self, wrestler: Wrestler, rival: Wrestler) -> Outcome {
  require wrestler < @moves.size and rival < @moves.size
  claim (result == :draw) == (@moves[wrestler] == @moves[rival])
  claim (result == :win) == @chart.beats(@moves[wrestler], @moves[rival])

  @chart.outcome(@moves[wrestler], @moves[rival])
}

// How many of her neighbors a wrestler beats.
pub fn Answer.wins(self, ring: Ring, wrestler: Wrestler) -> Int {
  require @moves.size == ring.size() and wrestler < ring.size()
  claim result == range_list(0, ring.size()).count(rival => {
    ring.places[wrestler].distance(ring.places[rival]) == 1 and @outcome(wrestler, rival) == :win
  })

  ring.neighbors[wrestler].count(rival => @chart.beats(@moves[wrestler], @moves[rival]))
}

pub type Clue =
  | named(wrestler: Wrestler, move: Move)
  | wins(wrestler: Wrestler, count: Int)
  | victory(winner: Wrestler, loser: Wrestler)
  | draw(first: Wrestler, second: Wrestler)
  | charted(winner: Move, loser: Move)
  // A move beats two others and loses to two. That's always so, but it's used as any clue is.
  | two_each(move: Move)

// Whether the clue's wrestlers are in this ring, and those who have a bout are neighbors.
pub fn Clue.suits(self, ring: Ring) -> Bool {
  match self {
    :named(wrestler, _) | :wins(wrestler, _) => wrestler < ring.size()
    :victory(a, b) | :draw(a, b) => a < ring.size() and ring.neighbors[a].has(b)
    :charted(_, _) | :two_each(_) => true
  }
}

pub fn Clue.is_true_of(self, ring: Ring, answer: Answer) -> Bool {
  require @suits(ring) and answer.moves.size == ring.size()

  match self {
    :named(wrestler, move) => answer.moves[wrestler] == move
    :wins(wrestler, count) => answer.wins(ring, wrestler) == count
    :victory(winner, loser) => answer.outcome(winner, loser) == :win
    :draw(first, second) => answer.outcome(first, second) == :draw
    :charted(winner, loser) => answer.chart.beats(winner, loser)
    :two_each(_) => true
  }
}

// The wrestlers whose moves bear on the clue.
pub fn Clue.cast(self, ring: Ring) -> List<Wrestler> {
  require @suits(ring)
  claim every wrestler in result { wrestler < ring.size() }

  match self {
    :named(wrestler, _) => [wrestler]
    :wins(wrestler, _) => [wrestler] + ring.neighbors[wrestler]
    :victory(a, b) | :draw(a, b) => [a, b]
    :charted(_, _) | :two_each(_) => []
  }
}

pub fn Clue.involves(self, ring: Ring, wrestler: Wrestler) -> Bool {
  require @suits(ring)

  match self {
    :named(named, _) => named == wrestler
    :wins(counted, _) => counted == wrestler or ring.neighbors[counted].has(wrestler)
    :victory(a, b) | :draw(a, b) => a == wrestler or b == wrestler
    :charted(_, _) | :two_each(_) => false
  }
}

pub fn Clue.is_result_of(self, bout: Bout) -> Bool {
  match self {
    :victory(a, b) | :draw(a, b) => bout == Bout { first: min(a, b), second: max(a, b) }
    else => false
  }
}

// Whether the answer gives everyone a move, and makes every clue true.
pub fn Answer.fits(self, ring: Ring, clues: [Clue]) -> Bool {
  @moves.size == ring.size() and clues.all(clue => clue.suits(ring) and clue.is_true_of(ring, self))
}
