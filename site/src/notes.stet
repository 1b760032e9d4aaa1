// What someone knows so far, as the moves and the chart entries that they haven't ruled out. The
// player, the setter and the hints all keep their working in this form.
import json { Json }
import ./chart { Outcome, same_victims }
import ./clues { Answer }
import ./moves { Move, MoveSet, all_moves, fills, only, set_of_one, within_each_other }
import ./ring { Ring, Wrestler }

// Something that an answer may or may not say.
pub type Guess = uses(wrestler: Wrestler, move: Move) | beats(winner: Move, loser: Move)

pub spec fn Guess.suits(self, ring: Ring) -> Bool {
  if self is :uses(wrestler, _) { wrestler < ring.size() } else { true }
}

pub fn Guess.is_true_of(self, answer: Answer) -> Bool {
  match self {
    :uses(wrestler, move) => answer.moves.get(wrestler) == move
    :beats(winner, loser) => answer.chart.beats(winner, loser)
  }
}

// `moves` has what each wrestler may use, and `victims` has what each move may beat.
pub data Notes { moves: List<MoveSet>, victims: [MoveSet; 5] }
Notes is Json

pub fn Notes.blank(ring: Ring) -> Notes {
  claim result.moves.size == ring.size()
  claim every answer: Answer {
    if answer.moves.size == ring.size() { result.admit(answer) }
  }

  var victims = [all_moves; 5]
  for move in Move.all { victims[Int(move)] = all_moves.minus(move) }
  Notes { moves: List.filled(ring.size(), all_moves), victims }
}

// Whether nothing that the answer says has been ruled out.
pub fn Notes.admit(self, answer: Answer) -> Bool {
  @moves.size == answer.moves.size
    and (every wrestler in 0..@moves.size { @moves[wrestler].has(answer.moves[wrestler]) })
    and Move.all.all(move => answer.chart.victims_of(move).is_within(@victims[Int(move)]))
}

// Whether these notes have ruled out all that the others have.
pub spec fn Notes.are_within(self, other: Notes) -> Bool {
  @moves.size == other.moves.size
    and (every wrestler in 0..@moves.size { @moves[wrestler].is_within(other.moves[wrestler]) })
    and every move: Move { @victims[Int(move)].is_within(other.victims[Int(move)]) }
}

// Rules out all that either of the two does.
pub fn Notes.joined_with(self, other: Notes) -> Notes {
  require @moves.size == other.moves.size
  claim result.moves.size == @moves.size
  claim every wrestler, moves in result.moves {
    moves == @moves[wrestler].shared_with(other.moves[wrestler])
  }

  claim every move: Move {
    result.victims[Int(move)] == @victims[Int(move)].shared_with(other.victims[Int(move)])
  }

  claim result.are_within(other)
  claim if @are_within(other) { result == self }

  moves =
    List.filled_by(@moves.size, wrestler => @moves[wrestler].shared_with(other.moves[wrestler]))
  var victims = @victims
  for i in 0..5 { victims[i] = @victims[i].shared_with(other.victims[i]) }
  Notes { moves, victims }
}

pub fn Notes.may_beat(self, winner: Move, loser: Move) -> Bool { @victims[Int(winner)].has(loser) }

pub fn Notes.surely_beats(self, winner: Move, loser: Move) -> Bool {
  @may_beat(winner, loser) and not @may_beat(loser, winner)
}

pub fn Notes.sure_victims(self, move: Move) -> List<Move> {
  Move.all.filter(other => @surely_beats(move, other))
}

// The chart's entry for two moves, if it's been filled in.
pub fn Notes.winner_of(self, a: Move, b: Move) -> Move? {
  if @surely_beats(a, b) { a } else if @surely_beats(b, a) { b } else { none }
}

pub fn Notes.move_of(self, wrestler: Wrestler) -> Move? { @moves[wrestler].single() }

// How a bout ends, if both moves are settled, and the chart's entry for them too.
pub fn Notes.outcome(self, wrestler: Wrestler, rival: Wrestler) -> Outcome? {
  require wrestler < @moves.size and rival < @moves.size
  claim every answer: Answer {
    if @admit(answer) and result is some(outcome) { outcome == answer.outcome(wrestler, rival) }
  }

  claim (result is not none)
    == (@move_of(wrestler) is some(a)
      and @move_of(rival) is some(b)
      and (a == b or @winner_of(a, b) is not none))

  mine = try @move_of(wrestler)
  theirs = try @move_of(rival)
  if mine == theirs { return :draw }
  if @surely_beats(mine, theirs) { return :win }
  if @surely_beats(theirs, mine) { return :loss }
  none
}

pub fn Notes.allow(self, guess: Guess) -> Bool {
  match guess {
    :uses(wrestler, move) => @moves[wrestler].has(move)
    :beats(winner, loser) => @may_beat(winner, loser)
  }
}

// Whether a guess is still in doubt: it hasn't been ruled out, and nor have all of its rivals.
pub fn Notes.is_open(self, guess: Guess) -> Bool {
  match guess {
    :uses(wrestler, move) => @moves[wrestler].has(move) and @moves[wrestler] != only(move)
    :beats(winner, loser) => @may_beat(winner, loser) and @may_beat(loser, winner)
  }
}

pub fn Notes.settle(edit self, guess: Guess) {
  claim @moves.size == old @moves.size
  claim every answer: Answer {
    if (old self).admit(answer) and guess.is_true_of(answer) { @admit(answer) }
  }

  match guess {
    :uses(wrestler, move) => @moves[wrestler] = only(move)
    :beats(winner, loser) => @rule_out(:beats(loser, winner))
  }
}

pub fn Notes.supposing(self, guess: Guess) -> Notes {
  var supposed = copy self
  supposed.settle(guess)
  supposed
}

pub fn Notes.rule_out(edit self, guess: Guess) {
  claim @moves.size == old @moves.size
  claim every answer: Answer {
    if (old self).admit(answer) and not guess.is_true_of(answer) { @admit(answer) }
  }

  match guess {
    :uses(wrestler, move) => @moves[wrestler] = @moves[wrestler].minus(move)
    :beats(winner, loser) => @victims[Int(winner)] = @victims[Int(winner)].minus(loser)
  }
}

// Whether every wrestler is down to one move, and every move to two victims.
pub fn Notes.are_complete(self) -> Bool {
  @moves.all(moves => moves.size() == 1) and @victims.all(victims => victims.size() == 2)
}

pub proof fn complete_notes_admit_one_answer(notes: Notes, one: Answer, other: Answer) {
  require notes.are_complete() and notes.admit(one) and notes.admit(other)
  claim one == other

  prove every wrestler in 0..notes.moves.size { one.moves[wrestler] == other.moves[wrestler] } by {
    set_of_one(notes.moves[wrestler], one.moves[wrestler], other.moves[wrestler])
  }

  prove one.moves == other.moves
  prove every move: Move { one.chart.victims_of(move) == other.chart.victims_of(move) } by {
    fills(one.chart.victims_of(move), notes.victims[Int(move)])
    fills(other.chart.victims_of(move), notes.victims[Int(move)])
  }

  proof same_victims(one.chart, other.chart)
}

// Complete notes say just what the answer does, and leave nothing in doubt.
pub proof fn complete_notes_are_exact(notes: Notes, answer: Answer) {
  require notes.are_complete() and notes.admit(answer)
  claim every wrestler, moves in notes.moves { moves == only(answer.moves[wrestler]) }
  claim every move: Move { notes.victims[Int(move)] == answer.chart.victims_of(move) }

  prove every wrestler, moves in notes.moves { moves == only(answer.moves[wrestler]) } by {
    fills(only(answer.moves[wrestler]), moves)
  }

  prove every move: Move { notes.victims[Int(move)] == answer.chart.victims_of(move) } by {
    fills(answer.chart.victims_of(move), notes.victims[Int(move)])
  }
}

pub proof fn within_complete_notes(notes: Notes, complete: Notes, answer: Answer) {
  require complete.are_complete() and notes.are_within(complete) and notes.admit(answer)
  claim notes.are_complete()

  complete_notes_are_exact(complete, answer)
  prove every wrestler, moves in notes.moves { moves == complete.moves[wrestler] }
  prove every move: Move { notes.victims[Int(move)] == complete.victims[Int(move)] } by {
    within_each_other(notes.victims[Int(move)], complete.victims[Int(move)])
  }
}
