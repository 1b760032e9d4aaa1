// A player's work on one match, which may have a trial open.
import json { Json }
import ./game { Game }
import ./hints { Subject, subjects_in }
import ./moves { MoveSet, all_moves }
import ./notes { Guess, Notes }
import ./ring { Wrestler }

// `firm` is the game as it stood when the trial began. `changed` has the wrestlers and entries that
// now differ from it, beginning with the one that has differed longest without a break.
data Trial { firm: Game, changed: List<Subject> }

// `game` has all that's written, the trial included.
pub type Work { pub readonly game: Game, trial: Trial? }
  // A trial only adds to the firm sheet, and is never open on a solved ring.
  claim if @trial is some(trial) {
    trial.firm.puzzle == @game.puzzle
      and @game.notes.are_within(trial.firm.notes)
      and not @game.is_solved()
  }
  claim if @trial is some(trial) {
    every subject: Subject {
      trial.changed.has(subject) == differs(@game, trial.firm, subject)
    }
  }

// Whether one of the puzzle's wrestlers or entries says something else in the two games.
spec fn differs(game: Game, firm: Game, subject: Subject) -> Bool {
  subjects_in(game.puzzle.ring).has(subject)
    and any guess in subject.guesses() { game.notes.allow(guess) != firm.notes.allow(guess) }
}

pub fn Work.new(take game: Game) -> Work {
  claim result.game == old game and not result.is_in_trial()

  Work { game, trial: none }
}

pub fn Work.is_in_trial(self) -> Bool { @trial is not none }

// Outside a trial, all that's written is firm.
pub fn Work.firm(self) -> read Game {
  if @trial is some(trial) { trial.firm } else { @game }
}

// The moves that a wrestler goes back to when she's erased, unless she's named.
pub fn Work.choices(self, wrestler: Wrestler) -> MoveSet {
  if @is_in_trial() { @firm().notes.moves[wrestler] } else { all_moves }
}

// Whether the firm sheet of an open trial has settled this wrestler or entry.
pub fn Work.is_locked(self, subject: Subject) -> Bool {
  @is_in_trial() and not subject.guesses().any(guess => @firm().notes.is_open(guess))
}

pub fn Work.is_trying(self, subject: Subject) -> Bool {
  claim result == differs(@game, @firm(), subject)

  @trial is some(trial) and trial.changed.has(subject)
}

// The supposition is whatever this wrestler or entry now says.
pub fn Work.supposed(self) -> Subject? {
  claim (result is none) == (@game == @firm())
  claim if result is some(subject) { @is_trying(subject) }

  (try @trial).changed.first()
}

pub fn Work.start_trial(edit self) {
  claim @game == old @game and @firm() == (old self).firm()
  claim @is_in_trial() == not @game.is_solved()
  claim if (old self).is_in_trial() { self == old self }

  if @is_in_trial() or @game.is_solved() { return }
  @trial = Trial { firm: @game, changed: [] }
}

// Takes up the game as the player has changed it. In a trial, whatever the firm sheet rules out
// stays ruled out, and a change that contradicts it is refused.
pub fn Work.write(edit self, written: Game) {
  require written.puzzle == @game.puzzle
  claim @game.puzzle == written.puzzle
  claim if not (old self).is_in_trial() { self == Work(written) }

  // Nothing that's written in a trial touches the firm sheet, until the ring is solved.
  claim if (old self).is_in_trial() and not @game.is_solved() {
    @is_in_trial() and @firm() == (old self).firm()
  }

  // Whatever only adds to the firm sheet is written as it's asked for.
  claim if written.notes.are_within((old self).firm().notes) { @game == written }

  // The supposition stays with a wrestler or an entry for as long as that differs.
  claim if (old self).supposed() is some(subject) and @is_trying(subject) { @supposed() == subject }

  trial = @trial else {
    self = Work(written)
    return
  }

  var game = copy @game
  game.resume(written.notes.joined_with(trial.firm.notes))
  self = trial.reaching(game)
}

// The work, once the trial has come to this game.
fn Trial.reaching(self, game: Game) -> Work {
  proved require game.puzzle == @firm.puzzle and game.notes.are_within(@firm.notes)

  if game.is_solved() { return Work(game) }
  differing = subjects_in(game.puzzle.ring).filter(subject => {
    subject.guesses().any(guess => game.notes.allow(guess) != @firm.notes.allow(guess))
  })

  // Those that still differ keep their order, and any that are new go last.
  changed = @changed.filter(subject => differing.has(subject))
    + differing.filter(subject => not @changed.has(subject))
  Work { game, trial: Trial { firm: @firm, changed } }
}

pub fn Work.keep_trial(edit self) {
  claim self == Work(old @game)

  @trial = none
}

pub fn Work.drop_trial(edit self) {
  claim self == Work((old self).firm())

  self = Work(@firm())
}

// Drops the trial, and rules out what was supposed. This doesn't look at the answer.
pub fn Work.rule_out_supposition(edit self) {
  spec tried = old @game
  spec firm = (old self).firm()
  claim @game.puzzle == firm.puzzle
  claim if (old self).supposed() is some(subject) {
    not @is_in_trial() and every guess: Guess {
      if guess.suits(firm.puzzle.ring) {
        @game.notes.allow(guess)
          == (firm.notes.allow(guess)
            and not (subject.guesses().has(guess) and tried.notes.allow(guess)))
      }
    }
  } else {
    self == old self
  }

  subject = @supposed() else return
  var game = copy @firm()
  for guess in subject.guesses() {
    if @game.notes.allow(guess) { game.rule_out(guess) }
  }

  self = Work(game)
}

// What's saved of a trial, beside its firm sheet. `notes` has all that's written.
pub data SavedTrial { notes: Notes, changed: List<Subject> }
SavedTrial is Json

pub fn Work.saved_trial(self) -> SavedTrial? {
  trial = try @trial
  SavedTrial { notes: @game.notes, changed: trial.changed }
}

// Takes up work that was saved, apart from what couldn't have been written on this puzzle.
pub fn Work.resume(edit self, firm_notes: Notes, saved: SavedTrial?) {
  claim @game.puzzle == old @game.puzzle
  claim if saved is none { not @is_in_trial() }

  // Whatever a player could have done on this puzzle comes back.
  claim every played: Work {
    if played.game.puzzle == @game.puzzle
        and played.firm().notes == firm_notes
        and played.saved_trial() == saved {
      self == played
    }
  }

  var firm = copy @firm()
  firm.resume(firm_notes)
  self = Work(copy firm)
  trial = saved else return
  var game = copy firm
  game.resume(trial.notes)
  if game.notes.joined_with(firm.notes) == game.notes {
    self = Trial { firm, changed: trial.changed }.reaching(game)
  }
}
