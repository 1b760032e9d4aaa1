// A sheet with every blank filled in, for claims about the red marks. Unlike an answer, it may have
// an unfair chart, so these claims still say something once the player's chart has gone wrong.
import ./clues { Clue }
import ./moves { Move, MoveSet }
import ./notes { Notes }
import ./ring { Ring }

pub data Filling { moves: List<Move>, victims: [MoveSet; 5] }

pub spec fn Filling.beats(self, winner: Move, loser: Move) -> Bool {
  @victims[Int(winner)].has(loser)
}

// Whether it keeps to all that's written, and has one arrow for each entry of the chart.
pub spec fn Filling.finishes(self, notes: Notes) -> Bool {
  @moves.size == notes.moves.size
    and (every wrestler in 0..@moves.size { notes.moves[wrestler].has(@moves[wrestler]) })
    and (every move: Move { @victims[Int(move)].is_within(notes.victims[Int(move)]) })
    and (every move: Move { not @beats(move, move) })
    and every a: Move {
      every b: Move { a == b or @beats(a, b) != @beats(b, a) }
    }
}

pub spec fn Filling.meets(self, ring: Ring, clue: Clue) -> Bool {
  @moves.size == ring.size() and clue.suits(ring) and match clue {
    :named(wrestler, move) => @moves[wrestler] == move
    :wins(wrestler, count) =>
      count == ring.neighbors[wrestler].count(rival => @beats(@moves[wrestler], @moves[rival]))
    :victory(winner, loser) => @beats(@moves[winner], @moves[loser])
    :draw(first, second) => @moves[first] == @moves[second]
    :charted(winner, loser) => @beats(winner, loser)
    :two_each(move) => @victims[Int(move)].size() == 2
  }
}

// Whether the arrows that are written give the move three wins or three losses.
pub spec fn is_lopsided(notes: Notes, move: Move) -> Bool {
  Move.all.count(other => notes.surely_beats(move, other)) > 2
    or Move.all.count(other => notes.surely_beats(other, move)) > 2
}

// Whether it shows that the clue shouldn't be red. For a hat, her move has to beat just two as
// well, unless it's lopsided already. Nothing is asked of the other moves.
pub spec fn Filling.clears(self, notes: Notes, ring: Ring, clue: Clue) -> Bool {
  @finishes(notes)
    and @meets(ring, clue)
    and if clue is :wins(wrestler, _) {
      @meets(ring, :two_each(@moves[wrestler])) or is_lopsided(notes, @moves[wrestler])
    } else {
      true
    }
}
