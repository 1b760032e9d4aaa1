// Finds the easiest next step from the player's own notes.
import ./chart { Pairing, pairings }
import ./clues { Clue }
import ./deduce { move_guesses, refutes }
import ./game { Game }
import ./notes { Guess }
import ./ring { Wrestler }

// A blank for the player to fill in.
pub type Subject = wrestler(Wrestler) | entry(Pairing)

pub fn Subject.guesses(self) -> List<Guess> {
  match self {
    :wrestler(wrestler) => move_guesses(wrestler)
    :entry(pairing) => [
      :beats(pairing.first, pairing.second),
      :beats(pairing.second, pairing.first),
    ]
  }
}

// The clue couldn't be true if the guess were.
pub data Reason { clue: Clue, guess: Guess }

pub data Step { subject: Subject, reasons: List<Reason> }

pub type Hint = mistake(Subject) | step(Step)

pub fn Hint.subject(self) -> Subject {
  match self {
    :mistake(subject) => subject
    :step(step) => step.subject
  }
}

// Nothing sound follows from a mistake, so that's pointed out first. A solved game has no hint.
pub fn next_hint(game: Game) -> Hint? {
  subjects = pairings.map(pairing => Subject.entry(pairing))
    + game.puzzle.ring.wrestlers().map(wrestler => Subject.wrestler(wrestler))
  if subjects.first_where(subject => is_mistaken(game, subject)) is some(subject) {
    return :mistake(subject)
  }

  steps = subjects.map(subject => Step { subject, reasons: reasons_about(game, subject) })
  useful = steps.filter(step => not step.reasons.is_empty())
  :step(try useful.min_by(step => (step.survivors(game).size, step.effort(game))))
}

fn is_mistaken(game: Game, subject: Subject) -> Bool {
  subject.guesses()
    .any(guess => guess.is_true_of(game.puzzle.answer) and not game.notes.allow(guess))
}

// For each guess that a clue refutes, this gives the easiest such clue.
fn reasons_about(game: Game, subject: Subject) -> List<Reason> {
  // Unless the player has made a mistake, a hint never rules out the truth.
  claim if game.notes.admit(game.puzzle.answer) {
    every reason in result { not reason.guess.is_true_of(game.puzzle.answer) }
  }

  var reasons = List<Reason>()
  for guess in subject.guesses() {
    clues = game.puzzle.clues.filter(clue => refutes(game.notes, game.puzzle.ring, clue, guess))
    clue = clues.min_by(clue => effort_of(game, clue)) else continue
    reasons.push(Reason { clue, guess })
  }

  reasons
}

// A rough measure of how much someone has to hold in mind to use a clue.
fn effort_of(game: Game, clue: Clue) -> Int {
  unsettled = clue.cast(game.puzzle.ring).count(wrestler => game.notes.move_of(wrestler) is none)
  match clue {
    :wins(wrestler, _) => 3 + unsettled + (if game.notes.move_of(wrestler) is none { 3 } else { 0 })
    :victory(_, _) => 1 + unsettled
    else => 1
  }
}

fn Step.effort(self, game: Game) -> Int { @clues().sum(clue => effort_of(game, clue)) }

pub fn Step.clues(self) -> List<Clue> {
  var clues = List<Clue>()
  for reason in @reasons {
    if not clues.has(reason.clue) { clues.push(reason.clue) }
  }

  clues
}

pub fn Step.refuted_by(self, clue: Clue) -> List<Guess> {
  @reasons.filter(reason => reason.clue == clue).map(reason => reason.guess)
}

// The guesses about the subject that are left after this step.
pub fn Step.survivors(self, game: Game) -> List<Guess> {
  @subject.guesses().filter(guess => {
    game.notes.allow(guess) and not @reasons.any(reason => reason.guess == guess)
  })
}

// Erases the mistake, or writes down what the step found.
pub fn follow(edit game: Game, hint: Hint) {
  match hint {
    :mistake(:wrestler(wrestler)) => game.erase(wrestler)
    :mistake(:entry(pairing)) => game.write_entry(pairing.first, pairing.second, none)
    :step(step) => for reason in step.reasons { game.rule_out(reason.guess) }
  }
}
