// A puzzle that's fit to be played. The setter proposes, and `Puzzle.of` decides.
import ./chart { Outcome }
import ./clues { Answer, Clue }
import ./deduce { are_stuck, deduce }
import ./moves { Move }
import ./notes { Notes, complete_notes_admit_one_answer, within_complete_notes }
import ./ring { Bout, Ring, Wrestler }

pub type Puzzle {
  pub readonly ring: Ring,
  pub readonly clues: List<Clue>,
  pub readonly answer: Answer,
}
  claim @answer.fits(@ring, @clues)
  // No other ring and no other chart fits the clues.
  claim every other: Answer {
    if other.fits(@ring, @clues) { other == @answer }
  }
  // It takes no guessing. Until true notes are complete, some one clue rules out something more.
  claim every notes: Notes {
    if notes.admit(@answer) and are_stuck(notes, @ring, @clues) { notes.are_complete() }
  }
  // Relabeling swaps at least two moves, so it would change a name if four of the five are named.
  claim Move.all.count(move => is_anyone_named(@clues, move)) >= 4
  // At least seven of the chart's ten entries are blank.
  claim @clues.count(clue => clue is :charted(_, _)) <= 3
  // Each move's row is a clue, so that it can turn red.
  claim every move: Move { @clues.has(:two_each(move)) }

fn is_anyone_named(clues: [Clue], move: Move) -> Bool {
  clues.any(clue => clue is :named(_, named) and named == move)
}

pub fn Puzzle.of(take ring: Ring, take clues: List<Clue>, take answer: Answer) -> Puzzle? {
  if not answer.fits(ring, clues) { return none }
  if Move.all.count(move => is_anyone_named(clues, move)) < 4 { return none }
  if clues.count(clue => clue is :charted(_, _)) > 3 { return none }
  if not Move.all.all(move => clues.has(:two_each(move))) { return none }
  notes = deduce(ring, clues)
  if not notes.are_complete() { return none }

  prove every other: Answer {
    if other.fits(ring, clues) { other == answer }
  } by {
    complete_notes_admit_one_answer(notes, other, answer)
  }

  prove every stuck: Notes {
    if stuck.admit(answer) and are_stuck(stuck, ring, clues) { stuck.are_complete() }
  } by {
    within_complete_notes(stuck, notes, answer)
  }

  Puzzle { ring, clues, answer }
}

pub fn Puzzle.is_named(self, wrestler: Wrestler) -> Bool {
  claim result == any move: Move { @clues.has(:named(wrestler, move)) }

  @clues.any(clue => clue is :named(named, _) and named == wrestler)
}

pub fn Puzzle.is_charted(self, a: Move, b: Move) -> Bool {
  @clues.has(:charted(a, b)) or @clues.has(:charted(b, a))
}

// The number on a wrestler's hat.
pub fn Puzzle.wins_shown(self, wrestler: Wrestler) -> Int? {
  claim if result is some(count) {
    count == @answer.wins(@ring, wrestler) and @clues.has(:wins(wrestler, count))
  }

  claim every clue in @clues {
    if clue is :wins(counted, _) and counted == wrestler { result is not none }
  }

  for clue in @clues {
    if clue is :wins(counted, count) and counted == wrestler { return count }
  }

  none
}

// The result that's given for a bout, as `wrestler` sees it.
pub fn Puzzle.result_shown(self, wrestler: Wrestler, rival: Wrestler) -> Outcome? {
  claim if result is some(outcome) { outcome == @answer.outcome(wrestler, rival) }
  claim (result is not none) == any clue in @clues {
    clue.is_result_of(Bout { first: min(wrestler, rival), second: max(wrestler, rival) })
  }

  if @clues.has(:victory(wrestler, rival)) { return :win }
  if @clues.has(:victory(rival, wrestler)) { return :loss }
  if @clues.has(:draw(wrestler, rival)) or @clues.has(:draw(rival, wrestler)) { return :draw }
  none
}
