// A player's work on one match, which may have a trial open.
import ./game { Game }

// `firm` is the game as it stood when the trial began.
data Trial { firm: Game }

// `game` has all that's written, the trial included.
pub type Work { pub readonly game: Game, trial: Trial? }
  // A trial only adds to the firm sheet, and is never open on a solved ring.
  claim if @trial is some(trial) {
    trial.firm.puzzle == @game.puzzle
      and @game.notes.are_within(trial.firm.notes)
      and not @game.is_solved()
  }

pub fn Work.new(take game: Game) -> Work {
  claim result.game == old game and not result.is_in_trial()

  Work { game, trial: none }
}

pub fn Work.is_in_trial(self) -> Bool { @trial is not none }

// Outside a trial, all that's written is firm.
pub fn Work.firm(self) -> read Game {
  if @trial is some(trial) { trial.firm } else { @game }
}

pub fn Work.start_trial(edit self) {
  claim @game == old @game and @firm() == (old self).firm()
  claim @is_in_trial() == not @game.is_solved()
  claim if (old self).is_in_trial() { self == old self }

  if @is_in_trial() or @game.is_solved() { return }
  @trial = Trial { firm: @game }
}

// Takes up the game as the player has changed it. In a trial, whatever the firm sheet rules out
// stays ruled out, and a change that contradicts it is refused.
pub fn Work.write(edit self, written: Game) {
  require written.puzzle == @game.puzzle
  claim @game.puzzle == written.puzzle
  claim if not (old self).is_in_trial() { self == Work(written) }

  // Nothing that's written in a trial touches the firm sheet, until the ring is solved.
  claim if (old self).is_in_trial() and not @game.is_solved() {
    @is_in_trial() and @firm() == (old self).firm()
  }

  // Whatever only adds to the firm sheet is written as it's asked for.
  claim if written.notes.are_within((old self).firm().notes) { @game == written }

  trial = @trial else {
    self = Work(written)
    return
  }

  var game = copy @game
  game.resume(written.notes.joined_with(trial.firm.notes))
  self = if game.is_solved() { Work(game) } else { Work { game, trial } }
}

pub fn Work.keep_trial(edit self) {
  claim self == Work(old @game)

  @trial = none
}

pub fn Work.drop_trial(edit self) {
  claim self == Work((old self).firm())

  self = Work(@firm())
}
