// Finds the player's mistakes, or else the easiest next step from their own notes.
import ./chart { Pairing, pairings }
import ./clues { Answer, Clue }
import ./deduce { are_stuck, move_guesses, refutes }
import ./game { Game }
import ./moves { Move }
import ./notes { Guess, complete_notes_are_exact }
import ./ring { Ring, Wrestler }
import ./subjects { Subject, are_all_subjects, subjects_in }

part proofs/hints

// The clue couldn't be true if the guess were.
pub data Reason { clue: Clue, guess: Guess }

pub data Step { subject: Subject, reasons: List<Reason> }

pub type Hint = mistake(Subject) | step(Step)

pub fn Hint.subject(self) -> Subject {
  match self {
    :mistake(subject) => subject
    :step(step) => step.subject
  }
}

// Whether the player has ruled out what the answer says about the subject.
spec fn is_wrong(game: Game, subject: Subject) -> Bool {
  (notes, answer) = (game.notes, game.puzzle.answer)
  match subject {
    :wrestler(wrestler) =>
      wrestler < notes.moves.size and not notes.moves[wrestler].has(answer.moves[wrestler])
    :entry(Pairing { first, second }) => {
      (winner, loser) = if answer.chart.beats(first, second) {
        (first, second)
      } else {
        (second, first)
      }

      winner != loser and not notes.may_beat(winner, loser)
    }
  }
}

// Whether the reason cites one of the puzzle's clues against a guess that's still in doubt, and
// that clue and the player's notes are enough to rule the guess out.
spec fn is_sound(game: Game, reason: Reason) -> Bool {
  (ring, clue, guess) = (game.puzzle.ring, reason.clue, reason.guess)
  if not (game.puzzle.clues.has(clue) and guess.suits(ring) and game.notes.is_open(guess)) {
    return false
  }

  every answer: Answer {
    if game.notes.admit(answer) and clue.is_true_of(ring, answer) { not guess.is_true_of(answer) }
  }
}

// A mistake has to be a real one. A step has to start from true notes, and give sound reasons.
pub spec fn Hint.is_right_for(self, game: Game) -> Bool {
  match self {
    :mistake(subject) => is_wrong(game, subject)
    :step(step) => game.notes.admit(game.puzzle.answer)
      and not step.reasons.is_empty()
      and every reason in step.reasons {
        is_sound(game, reason) and step.subject.guesses().has(reason.guess)
      }
  }
}

// Nothing sound follows from a mistake, so that's pointed out first. A solved game has no hint.
pub fn next_hint(game: Game) -> Hint? {
  claim (result is some(:mistake(_))) == not game.notes.admit(game.puzzle.answer)
  claim (result is none) == game.is_solved()
  claim if result is some(hint) { hint.is_right_for(game) }

  // A hint never rules out the truth.
  claim if result is some(:step(step)) {
    every reason in step.reasons { not reason.guess.is_true_of(game.puzzle.answer) }
  }

  subjects = subjects_in(game.puzzle.ring)
  if subjects.first_where(subject => is_mistaken(game, subject)) is some(subject) {
    return :mistake(subject)
  }

  proof no_mistake_is_left_out(game, subjects)
  :step(try easiest_step(game, subjects))
}

fn easiest_step(game: Game, subjects: [Subject]) -> Step? {
  proved require are_all_subjects(game.puzzle.ring, subjects)
    and game.notes.admit(game.puzzle.answer)
  claim if result is some(step) { Hint.step(step).is_right_for(game) }
  claim (result is none) == game.is_solved()

  steps = subjects.map(subject => Step { subject, reasons: reasons_about(game, subject) })
  useful = steps.filter(step => not step.reasons.is_empty())
  prove if useful.is_empty() { game.is_solved() } by {
    // Every subject was tried.
    prove every i, subject in subjects {
      steps[i].reasons.is_empty() and has_no_step(game, subject)
    }

    only_the_end_has_no_step(game, subjects)
  }

  prove if game.is_solved() { useful.is_empty() } by {
    nothing_is_open_at_the_end(game)
    prove every step in steps { step.reasons.is_empty() } by {
      // A reason would have to be against a guess that's open.
      if step.reasons.first() is some(reason) { prove is_sound(game, reason) }
    }
  }

  useful.min_by(step => (step.survivors(game).size, step.effort(game)))
}

fn is_mistaken(game: Game, subject: Subject) -> Bool {
  claim result == is_wrong(game, subject)

  subject.guesses()
    .any(guess => guess.is_true_of(game.puzzle.answer) and not game.notes.allow(guess))
}

spec fn points_the_wrong_way(game: Game, pairing: Pairing) -> Bool {
  match game.notes.winner_of(pairing.first, pairing.second) {
    none => false
    some(winner) =>
      (winner == pairing.first) != game.puzzle.answer.chart.beats(pairing.first, pairing.second)
  }
}

// A wrestler counts once, however many of her marks are wrong.
pub fn count_mistakes(game: Game) -> Int {
  spec notes = game.notes
  spec answer = game.puzzle.answer
  claim result
    == game.puzzle.ring.wrestlers().count(her => not notes.moves[her].has(answer.moves[her]))
      + pairings.count(pairing => points_the_wrong_way(game, pairing))

  // Nobody is told to go on with a sheet that can't be finished, or to look back over a true one.
  claim (result == 0) == notes.admit(answer)

  subjects = subjects_in(game.puzzle.ring)
  count = subjects.count(subject => is_mistaken(game, subject))
  proof mistakes_add_up(game, game.puzzle.ring.wrestlers())
  prove if count == 0 { notes.admit(answer) } by { no_mistake_is_left_out(game, subjects) }
  prove if notes.admit(answer) {
    every subject in subjects { not is_wrong(game, subject) }
  }

  prove count == subjects.count(subject => is_wrong(game, subject))
  count
}

// For each guess that a clue refutes, this gives the easiest such clue.
fn reasons_about(game: Game, subject: Subject) -> List<Reason> {
  claim every reason in result {
    is_sound(game, reason) and subject.guesses().has(reason.guess)
  }

  claim if result.is_empty() { has_no_step(game, subject) }

  // Unless the player has made a mistake, a hint never rules out the truth.
  claim if game.notes.admit(game.puzzle.answer) {
    every reason in result { not reason.guess.is_true_of(game.puzzle.answer) }
  }

  var reasons = List<Reason>()
  guesses = subject.guesses()
  for at, guess in guesses {
    invariant if reasons.is_empty() {
      every done in guesses[..at] { is_unrefuted(game, done) }
    }

    clues = game.puzzle.clues.filter(clue => refutes(game.notes, game.puzzle.ring, clue, guess))
    clue = clues.min_by(clue => effort_of(game, clue)) else continue
    reasons.push(Reason { clue, guess })
  }

  reasons
}

// A rough measure of how much someone has to hold in mind to use a clue.
fn effort_of(game: Game, clue: Clue) -> Int {
  unsettled = clue.cast(game.puzzle.ring).count(wrestler => game.notes.move_of(wrestler) is none)
  match clue {
    :wins(wrestler, _) => 3 + unsettled + (if game.notes.move_of(wrestler) is none { 3 } else { 0 })
    :victory(_, _) => 1 + unsettled
    else => 1
  }
}

fn Step.effort(self, game: Game) -> Int { @clues().sum(clue => effort_of(game, clue)) }

pub fn Step.clues(self) -> List<Clue> {
  claim every clue: Clue {
    result.has(clue) == @reasons.any(reason => reason.clue == clue)
  }

  var clues = List<Clue>()
  for reason in @reasons {
    if not clues.has(reason.clue) { clues.push(reason.clue) }
  }

  clues
}

pub fn Step.refuted_by(self, clue: Clue) -> List<Guess> {
  claim every guess: Guess { result.has(guess) == @reasons.has(Reason { clue, guess }) }

  @reasons.filter(reason => reason.clue == clue).map(reason => reason.guess)
}

// The guesses about the subject that are left after this step.
pub fn Step.survivors(self, game: Game) -> List<Guess> {
  // What the hint concludes is what's there once it has been written in.
  claim every after: Game {
    if has_followed(after, game, :step(self)) {
      every guess in @subject.guesses() {
        if guess.suits(game.puzzle.ring) { result.has(guess) == after.notes.allow(guess) }
      }
    }
  }

  @subject.guesses().filter(guess => {
    game.notes.allow(guess) and not @reasons.any(reason => reason.guess == guess)
  })
}

// Whether the hint's subject has been erased, or its guesses ruled out, and the rest left alone.
spec fn has_followed(game: Game, before: Game, hint: Hint) -> Bool {
  game.puzzle == before.puzzle and every guess: Guess {
    if guess.suits(game.puzzle.ring) {
      game.notes.allow(guess) == match hint {
        :mistake(subject) => before.notes.allow(guess) or subject.guesses().has(guess)
        :step(step) =>
          before.notes.allow(guess) and not step.reasons.any(reason => reason.guess == guess)
      }
    }
  }
}

// Erases the mistake, or writes down what the step found.
pub fn follow(edit game: Game, hint: Hint) {
  spec before = old game
  claim game.puzzle == before.puzzle
  claim if hint.is_right_for(before) { has_followed(game, before, hint) }

  // A hint never makes a mistake for the player, and the one that it pointed out is gone.
  claim if hint.is_right_for(before) {
    every subject: Subject {
      if is_wrong(game, subject) { is_wrong(before, subject) and subject != hint.subject() }
    }
  }

  match hint {
    :mistake(:wrestler(wrestler)) => game.erase(wrestler)
    :mistake(:entry(pairing)) => game.write_entry(pairing.first, pairing.second, none)
    :step(step) => write_in(edit game, step.reasons)
  }
}

fn write_in(edit game: Game, reasons: [Reason]) {
  spec before = old game
  spec are_true = before.notes.admit(before.puzzle.answer)
    and every reason in reasons { not reason.guess.is_true_of(before.puzzle.answer) }
  claim game.puzzle == before.puzzle
  claim if are_true { is_written_in(game, before, reasons) }

  for reason in reasons { game.rule_out(reason.guess) }
}
