// A player's work on one match, which may have a trial open.
import json { Json }
import ./chart { Pairing }
import ./game { Game }
import ./hints { count_mistakes }
import ./moves { Move, MoveSet, all_moves, no_moves, within_each_other }
import ./notes { Guess, Notes }
import ./ring { Wrestler }
import ./subjects { Subject, subjects_in }

part proofs/work

// `firm` is the game as it stood when the trial began. `changed` has the wrestlers and entries that
// now differ from it, beginning with the one that has differed longest without a break.
data Trial { firm: Game, changed: List<Subject> }

// `game` has all that's written, the trial included.
pub type Work { pub readonly game: Game, trial: Trial? }
  // A trial only adds to the firm sheet, and is never open on a solved ring.
  claim if @trial is some(trial) {
    trial.firm.puzzle == @game.puzzle
      and @game.notes.are_within(trial.firm.notes)
      and not @game.is_solved()
  }
  claim if @trial is some(trial) {
    every subject: Subject {
      trial.changed.has(subject) == differs(@game, trial.firm, subject)
    }
  }

// Whether one of the puzzle's wrestlers or entries says something else in the two games.
spec fn differs(game: Game, firm: Game, subject: Subject) -> Bool {
  match subject {
    :wrestler(wrestler) => game.notes.moves.get(wrestler) != firm.notes.moves.get(wrestler)
    :entry(Pairing { first, second }) => Int(first) < Int(second)
      and game.notes.winner_of(first, second) != firm.notes.winner_of(first, second)
  }
}

pub fn Work.new(take game: Game) -> Work {
  claim result.game == old game and not result.is_in_trial()

  Work { game, trial: none }
}

pub fn Work.is_in_trial(self) -> Bool { @trial is not none }

// Outside a trial, all that's written is firm.
pub fn Work.firm(self) -> read Game {
  if @trial is some(trial) { trial.firm } else { @game }
}

// The moves that may be pressed for a wrestler. A trial leaves just those that her firm marks do.
pub fn Work.choices(self, wrestler: Wrestler) -> MoveSet {
  if @is_in_trial() { @firm().notes.moves[wrestler] } else { all_moves }
}

// Whether the firm sheet of an open trial has settled this wrestler or entry.
pub fn Work.is_locked(self, subject: Subject) -> Bool {
  @is_in_trial() and not subject.guesses().any(guess => @firm().notes.is_open(guess))
}

pub fn Work.is_trying(self, subject: Subject) -> Bool {
  claim result == differs(@game, @firm(), subject)

  @trial is some(trial) and trial.changed.has(subject)
}

// The supposition is whatever this wrestler or entry now says.
pub fn Work.supposed(self) -> Subject? {
  claim (result is none) == (@game == @firm())
  claim if result is some(subject) { @is_trying(subject) }

  trial = try @trial
  prove if trial.changed.is_empty() { @game == trial.firm } by {
    nothing_differs(@game, trial.firm)
  }

  trial.changed.first()
}

// In a trial, a count of mistakes would tell the player whether the guess is right.
pub fn Work.can_be_checked(self) -> Bool { not @is_in_trial() and not @game.is_solved() }

// All that Check tells the player.
pub fn Work.mistake_count(self) -> Int? {
  claim (result is none) == (@is_in_trial() or @game.is_solved())
  claim if result is some(count) { count == count_mistakes(@game) }

  if @can_be_checked() { count_mistakes(@game) } else { none }
}

pub fn Work.start_trial(edit self) {
  claim @game == old @game and @firm() == (old self).firm()
  claim @is_in_trial() == not @game.is_solved()
  claim if (old self).is_in_trial() { self == old self }

  if @is_in_trial() or @game.is_solved() { return }
  @trial = Trial { firm: @game, changed: [] }
}

// Takes up the game as the player has changed it. In a trial, whatever the firm sheet rules out
// stays ruled out, and a change that contradicts it is refused.
pub fn Work.write(edit self, written: Game) {
  require written.puzzle == @game.puzzle
  claim @game.puzzle == written.puzzle
  claim if not (old self).is_in_trial() { self == Work(written) }

  // Nothing that's written in a trial touches the firm sheet, until the ring is solved.
  claim if (old self).is_in_trial() and not @game.is_solved() {
    @is_in_trial() and @firm() == (old self).firm()
  }

  // Nothing brings back what the firm sheet rules out, not even a press that would solve the ring.
  claim if (old self).is_in_trial() { @game.notes.are_within((old self).firm().notes) }

  // So a trial that's begun over a mistake can't be won.
  claim if (old self).is_in_trial() and not (old self).firm().notes.admit(@game.puzzle.answer) {
    not @game.is_solved()
  }

  // A change that contradicts the firm sheet changes nothing at all.
  claim if (old self).is_in_trial() and written.contradicts((old self).firm()) { self == old self }

  // Whatever only adds to the firm sheet is written as it's asked for.
  claim if written.notes.are_within((old self).firm().notes) { @game == written }

  // The supposition stays with a wrestler or an entry for as long as that differs.
  claim if (old self).supposed() is some(subject) and @is_trying(subject) { @supposed() == subject }

  trial = @trial else {
    self = Work(written)
    return
  }

  // The press is refused, since the firm sheet has ruled out all that it leaves for some blank.
  if written.contradicts(trial.firm) { return }
  game = written.joined_with(trial.firm)
  proof solving_takes_a_true_firm_sheet(game, trial.firm)
  self = trial.reaching(game)
}

// The work, once the trial has come to this game.
fn Trial.reaching(self, game: Game) -> Work {
  proved require game.puzzle == @firm.puzzle and game.notes.are_within(@firm.notes)

  if game.is_solved() { return Work(game) }
  Work { game, trial: Trial { firm: @firm, changed: in_order(differences(game, @firm), @changed) } }
}

// Those that differed before keep their order, and any that are new go last.
fn in_order(differing: [Subject], before: [Subject]) -> List<Subject> {
  claim every subject: Subject { result.has(subject) == differing.has(subject) }
  claim if before.first() is some(oldest) and differing.has(oldest) { result.first() == oldest }
  claim if (every subject: Subject { before.has(subject) == differing.has(subject) }) {
    result == before
  }

  before.filter(subject => differing.has(subject))
    + differing.filter(subject => not before.has(subject))
}

fn differences(game: Game, firm: Game) -> List<Subject> {
  proved require game.puzzle == firm.puzzle
  claim every subject: Subject { result.has(subject) == differs(game, firm, subject) }

  (now, before) = (game.notes, firm.notes)
  subjects_in(game.puzzle.ring).filter(subject => match subject {
    :wrestler(wrestler) => now.moves[wrestler] != before.moves[wrestler]
    :entry(Pairing { first, second }) =>
      now.winner_of(first, second) != before.winner_of(first, second)
  })
}

pub fn Work.keep_trial(edit self) {
  claim self == Work(old @game)

  @trial = none
}

pub fn Work.drop_trial(edit self) {
  claim self == Work((old self).firm())

  self = Work(@firm())
}

// Drops the trial, and rules out what was supposed. This doesn't look at the answer.
pub fn Work.rule_out_supposition(edit self) {
  claim if (old self).supposed() is some(subject) {
    not @is_in_trial() and is_ruled_out(@game, (old self).firm(), old @game, subject)
  } else {
    self == old self
  }

  subject = @supposed() else return
  self = Work(with_opposite(@firm(), @game, subject))
}

// Whether the game is the firm sheet, less just what was tried for the subject.
spec fn is_ruled_out(game: Game, firm: Game, tried: Game, subject: Subject) -> Bool {
  game.puzzle == firm.puzzle and every guess: Guess {
    if guess.suits(firm.puzzle.ring) {
      game.notes.allow(guess)
        == (firm.notes.allow(guess)
          and not (subject.guesses().has(guess) and tried.notes.allow(guess)))
    }
  }
}

fn with_opposite(firm: Game, tried: Game, subject: Subject) -> Game {
  proved require tried.puzzle == firm.puzzle and tried.notes.are_within(firm.notes)
  proved require differs(tried, firm, subject)
  claim is_ruled_out(result, firm, tried, subject)

  var game = copy firm
  match subject {
    :wrestler(wrestler) => {
      left = firm.notes.moves[wrestler].without(tried.notes.moves[wrestler])
      prove left != no_moves and not firm.puzzle.is_named(wrestler)
      game.mark(wrestler, left)
      prove game.notes.moves[wrestler] == left
      prove every guess: Guess {
        subject.guesses().has(guess) == (guess is :uses(user, _) and user == wrestler)
      }
    }
    :entry(Pairing { first, second }) => {
      prove firm.notes.may_beat(first, second) and firm.notes.may_beat(second, first)
      prove tried.notes.may_beat(first, second) != tried.notes.may_beat(second, first)
      prove not firm.puzzle.is_charted(first, second)
      game.write_entry(
        first,
        second,
        if tried.notes.may_beat(first, second) { second } else { first },
      )
      prove every guess: Guess {
        subject.guesses().has(guess)
          == (guess == :beats(first, second) or guess == :beats(second, first))
      }
    }
  }

  game
}

// What's saved of a trial, beside its firm sheet. `notes` has all that's written.
pub data SavedTrial { notes: Notes, changed: List<Subject> }
SavedTrial is Json

pub fn Work.saved_trial(self) -> SavedTrial? {
  trial = try @trial
  SavedTrial { notes: @game.notes, changed: trial.changed }
}

// Takes up work that was saved, apart from what couldn't have been written on this puzzle.
pub fn Work.resume(edit self, firm_notes: Notes, saved: SavedTrial?) {
  claim @game.puzzle == old @game.puzzle
  claim if saved is none { not @is_in_trial() }

  // Whatever a player could have done on this puzzle comes back.
  claim every played: Work {
    if played.game.puzzle == @game.puzzle
        and played.firm().notes == firm_notes
        and played.saved_trial() == saved {
      self == played
    }
  }

  var firm = copy @firm()
  firm.resume(firm_notes)
  self = Work(copy firm)
  trial = saved else return
  var game = copy firm
  game.resume(trial.notes)
  if game.notes.joined_with(firm.notes) == game.notes {
    self = Trial { firm, changed: trial.changed }.reaching(game)
  }
}
