// A puzzle, and what the player has written on it.
import ./chart { Chart, Outcome }
import ./clues { Answer, Clue }
import ./deduce { a_filling_clears, avoids_red_mark, complete_notes_decide, full_row_has_two }
import ./filling { Filling }
import ./moves { Move, MoveSet, all_moves, no_moves, only }
import ./notes { Guess, Notes, complete_notes_admit_one_answer }
import ./puzzle { Puzzle }
import ./ring { Wrestler, neighbors_have_a_bout }

part proofs/game

pub type Game { pub readonly puzzle: Puzzle, pub readonly notes: Notes }
  claim @notes.moves.size == @puzzle.ring.size()
  claim every wrestler in 0..@notes.moves.size { is_legal_move(@puzzle, @notes, wrestler) }
  claim every a: Move {
    every b: Move { is_legal_entry(@puzzle, @notes, a, b) }
  }

// A named wrestler keeps her move, and nobody is left with none.
fn is_legal_move(puzzle: Puzzle, notes: Notes, wrestler: Wrestler) -> Bool {
  require wrestler < notes.moves.size and notes.moves.size == puzzle.ring.size()
  claim never panics

  moves = notes.moves[wrestler]
  if puzzle.is_named(wrestler) {
    moves == only(puzzle.answer.moves[wrestler])
  } else {
    moves != no_moves
  }
}

// A given entry stays as it's given, and only matching moves draw.
fn is_legal_entry(puzzle: Puzzle, notes: Notes, a: Move, b: Move) -> Bool {
  if a == b or puzzle.is_charted(a, b) {
    notes.may_beat(a, b) == puzzle.answer.chart.beats(a, b)
  } else {
    notes.may_beat(a, b) or notes.may_beat(b, a)
  }
}

pub fn Game.new(take puzzle: Puzzle) -> Game {
  claim result.puzzle == old puzzle

  // What's given never stands in the way of the answer.
  claim result.notes.admit(result.puzzle.answer)

  // The named moves and the given entries are written in, and nothing else is.
  claim every wrestler, moves in result.notes.moves {
    move = result.puzzle.answer.moves[wrestler]
    moves == if result.puzzle.clues.has(:named(wrestler, move)) { only(move) } else { all_moves }
  }

  claim every a: Move {
    every b: Move {
      result.notes.may_beat(a, b) == (a != b and not result.puzzle.clues.has(:charted(b, a)))
    }
  }

  moves = List.filled_by(puzzle.ring.size(), wrestler => {
    if puzzle.is_named(wrestler) { only(puzzle.answer.moves[wrestler]) } else { all_moves }
  })

  var victims = [no_moves; 5]
  for move in Move.all { victims[Int(move)] = first_victims(puzzle, move) }

  // A given entry is true, so it never takes a real victim away.
  prove every a: Move {
    every b: Move {
      if puzzle.answer.chart.beats(a, b) { victims[Int(a)].has(b) }
    }
  }

  Game { puzzle, notes: Notes { moves, victims } }
}

fn first_victims(puzzle: Puzzle, move: Move) -> MoveSet {
  claim every other: Move {
    result.has(other) == (other != move and not puzzle.clues.has(:charted(other, move)))
  }

  var victims = all_moves.minus(move)
  for other in Move.all {
    if puzzle.clues.has(:charted(other, move)) { victims = victims.minus(other) }
  }

  victims
}

// Takes up notes that were saved, unless they couldn't have been made on this puzzle.
pub fn Game.resume(edit self, take notes: Notes) {
  claim @puzzle == old @puzzle
  claim @notes == old notes or @notes == old @notes

  // Whatever a player could have written on this puzzle comes back.
  claim every played: Game {
    if played.puzzle == @puzzle and played.notes == old notes { self == played }
  }

  if notes.moves.size != @puzzle.ring.size() { return }
  are_legal = (every wrestler in 0..notes.moves.size { is_legal_move(@puzzle, notes, wrestler) })
    and Move.all.all(a => Move.all.all(b => is_legal_entry(@puzzle, notes, a, b)))
  if are_legal { @notes = notes }
}

// Whether the two sheets together leave some wrestler with no move, or some entry with no winner.
pub fn Game.contradicts(self, other: Game) -> Bool {
  proved require @puzzle == other.puzzle

  both = @notes.joined_with(other.notes)
  if both.moves.has(no_moves) { return true }
  Move.all.any(a => Move.all.any(b => a != b and not (both.may_beat(a, b) or both.may_beat(b, a))))
}

// The sheet that has all that's written on either of the two.
pub fn Game.joined_with(self, other: Game) -> Game {
  proved require @puzzle == other.puzzle and not @contradicts(other)
  claim result.puzzle == @puzzle and result.notes == @notes.joined_with(other.notes)

  Game { puzzle: @puzzle, notes: @notes.joined_with(other.notes) }
}

// Whether the game is as it was before, except that an unnamed wrestler now has these moves.
spec fn Game.is_marked(self, before: Game, wrestler: Wrestler, moves: MoveSet) -> Bool {
  if before.puzzle.is_named(wrestler) or moves == no_moves { return self == before }
  @puzzle == before.puzzle
    and @notes.victims == before.notes.victims
    and every other, now in @notes.moves {
      now == if other == wrestler { moves } else { before.notes.moves[other] }
    }
}

// Whether the game is as it was before, except perhaps for the chart's entry for `a` and `b`.
spec fn Game.differs_at_most_in_entry(self, before: Game, a: Move, b: Move) -> Bool {
  @puzzle == before.puzzle and @notes.moves == before.notes.moves and every c: Move {
    every d: Move {
      (c, d) == (a, b) or (c, d) == (b, a) or @notes.may_beat(c, d) == before.notes.may_beat(c, d)
    }
  }
}

// Says which moves a wrestler may use. A named wrestler can't be changed.
pub fn Game.mark(edit self, wrestler: Wrestler, moves: MoveSet) {
  claim @is_marked(old self, wrestler, moves)

  if moves != no_moves and not @puzzle.is_named(wrestler) { @notes.moves[wrestler] = moves }
}

// Gives the wrestler a move, or takes it back if she has it already.
pub fn Game.choose(edit self, wrestler: Wrestler, move: Move) {
  spec had_it = (old self).notes.move_of(wrestler) == move
  claim @is_marked(old self, wrestler, if had_it { all_moves } else { only(move) })

  @mark(wrestler, if @notes.moves[wrestler] == only(move) { all_moves } else { only(move) })
}

// Crosses a move out, or brings it back if it's crossed out already.
pub fn Game.cross_out(edit self, wrestler: Wrestler, move: Move) {
  spec had = (old self).notes.moves[wrestler]
  claim @is_marked(old self, wrestler, if had.has(move) { had.minus(move) } else { had.plus(move) })

  moves = @notes.moves[wrestler]
  @mark(wrestler, if moves.has(move) { moves.minus(move) } else { moves.plus(move) })
}

pub fn Game.erase(edit self, wrestler: Wrestler) {
  claim @is_marked(old self, wrestler, all_moves)

  @mark(wrestler, all_moves)
}

pub fn Game.write_entry(edit self, a: Move, b: Move, winner: Move?) {
  claim @differs_at_most_in_entry(old self, a, b)
  claim if a != b and not @puzzle.is_charted(a, b) {
    @notes.may_beat(a, b) == (winner != b) and @notes.may_beat(b, a) == (winner != a)
  }

  if a == b or @puzzle.is_charted(a, b) { return }
  (of_a, of_b) = (@notes.victims[Int(a)], @notes.victims[Int(b)])
  @notes.victims[Int(a)] = if winner == b { of_a.minus(b) } else { of_a.plus(b) }
  @notes.victims[Int(b)] = if winner == a { of_b.minus(a) } else { of_b.plus(a) }
}

pub fn Game.rule_out(edit self, guess: Guess) {
  claim @puzzle == old @puzzle
  claim if old @notes.admit(@puzzle.answer) and not guess.is_true_of(@puzzle.answer) {
    @notes.admit(@puzzle.answer) and every other: Guess {
      if other.suits(@puzzle.ring) {
        @notes.allow(other) == ((old @notes).allow(other) and other != guess)
      }
    }
  }

  match guess {
    :uses(wrestler, move) => @mark(wrestler, @notes.moves[wrestler].minus(move))
    :beats(winner, loser) => @write_entry(winner, loser, loser)
  }
}

// Steps an entry of the chart from blank to "a beats b", to "b beats a", and back to blank.
pub fn Game.cycle_entry(edit self, a: Move, b: Move) {
  claim @differs_at_most_in_entry(old self, a, b)

  // Any entry that isn't given can be changed.
  claim (@notes.winner_of(a, b) == (old self).notes.winner_of(a, b))
    == (a == b or @puzzle.is_charted(a, b))

  @write_entry(a, b, match @notes.winner_of(a, b) {
    none => some(a)
    some(winner) => if winner == a { some(b) } else { none }
  })
}

pub fn Game.is_solved(self) -> Bool {
  // Whatever the player has filled in, it's accepted just when it fits every clue.
  claim if result { @notes.are_complete() }
  claim every answer: Answer {
    if @notes.are_complete() and @notes.admit(answer) {
      result == answer.fits(@puzzle.ring, @puzzle.clues)
    }
  }

  prove every answer: Answer {
    if @notes.are_complete() and @notes.admit(answer) and @notes.admit(@puzzle.answer) {
      answer == @puzzle.answer
    }
  } by {
    complete_notes_admit_one_answer(@notes, answer, @puzzle.answer)
  }

  @notes.are_complete() and @notes.admit(@puzzle.answer)
}

// The clues that the notes already contradict. This doesn't look at the answer.
pub fn Game.broken_clues(self) -> List<Clue> {
  claim every answer: Answer {
    if @notes.admit(answer) {
      every clue in result { not clue.is_true_of(@puzzle.ring, answer) }
    }
  }

  // Nor can it be met with an unfair chart, so a wrong row is never blamed on a hat or a result.
  claim every filling: Filling {
    every clue in result { not filling.clears(@notes, @puzzle.ring, clue) }
  }

  // A player who has made no mistake is never told of one.
  claim if @notes.admit(@puzzle.answer) { result.is_empty() }

  // In a finished ring with a fair chart, every false clue is broken, and so a wrong ring has one.
  claim every answer: Answer {
    if @notes.are_complete() and @notes.admit(answer) {
      every clue in @puzzle.clues {
        result.has(clue) == not clue.is_true_of(@puzzle.ring, answer)
      }
    }
  }

  // No clue is passed over before then, either.
  claim every clue in @puzzle.clues {
    result.has(clue) == not avoids_red_mark(@notes, @puzzle.ring, clue)
  }

  prove every answer: Answer {
    if @notes.are_complete() and @notes.admit(answer) {
      every clue in @puzzle.clues {
        avoids_red_mark(@notes, @puzzle.ring, clue) == clue.is_true_of(@puzzle.ring, answer)
      }
    }
  } by {
    prove every clue in @puzzle.clues {
      avoids_red_mark(@notes, @puzzle.ring, clue) == clue.is_true_of(@puzzle.ring, answer)
    } by {
      complete_notes_decide(@notes, @puzzle.ring, clue, answer)
    }
  }

  prove every filling: Filling {
    every clue in @puzzle.clues {
      if filling.clears(@notes, @puzzle.ring, clue) { avoids_red_mark(@notes, @puzzle.ring, clue) }
    }
  } by {
    a_filling_clears(@notes, @puzzle.ring, clue, filling)
  }

  @puzzle.clues.filter(clue => not avoids_red_mark(@notes, @puzzle.ring, clue))
}

// How a bout ends, by the result that's given or else by the notes.
pub fn Game.outcome(self, wrestler: Wrestler, rival: Wrestler) -> Outcome? {
  // Nothing that the player writes can hide a known result, or change it.
  claim if @puzzle.result_shown(wrestler, rival) is some(given) { result == given }
  claim if @notes.admit(@puzzle.answer) and result is some(outcome) {
    outcome == @puzzle.answer.outcome(wrestler, rival)
  }

  @puzzle.result_shown(wrestler, rival) else @notes.outcome(wrestler, rival)
}

pub data Tally { won: Int, lost: Int, drawn: Int, open: Int }

pub fn Game.tally(self, wrestler: Wrestler) -> Tally {
  outcomes = @puzzle.ring.neighbors[wrestler].map(rival => @outcome(wrestler, rival))
  Tally {
    won: outcomes.count(outcome => outcome == :win),
    lost: outcomes.count(outcome => outcome == :loss),
    drawn: outcomes.count(outcome => outcome == :draw),
    open: outcomes.count(outcome => outcome is none),
  }
}
