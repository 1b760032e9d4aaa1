// The work and the stars that the browser keeps between visits.
import json { Json }
import ./game { Game }
import ./levels { Billing, Level }
import ./notes { Notes }
import ./setter { set_puzzle }
import ./work { SavedTrial, Work }

pub type Progress {
  // The player's places, in a save from before they had a slot of their own. Nothing adds to this.
  pub readonly old_bookmarks: List<Billing> = [],
  // The firm notes on each match that has been begun, by its code.
  sheets: Map<Text, Notes> = Map(),
  // Open trials are kept apart, so that a page from before them never takes a guess as firm.
  trials: Map<Text, SavedTrial> = Map(),
  // A match stays here even if it's started over.
  solved: List<Billing> = [],
}

pub Progress is Json { old_bookmarks as "recent" }

pub fn Progress.new() -> Progress { Progress {} }

pub fn Progress.keep(edit self, billing: Billing, work: Work) {
  // Work on one match never wipes out the work on another, and a star is never lost.
  claim every other: Billing {
    @notes_of(other)
      == if other == billing { some(work.firm().notes) } else { (old self).notes_of(other) }
  }

  claim every other: Billing {
    @trial_of(other)
      == if other == billing { work.saved_trial() } else { (old self).trial_of(other) }
  }

  claim every other: Billing {
    @has_solved(other)
      == ((old self).has_solved(other) or (other == billing and work.game.is_solved()))
  }

  claim @old_bookmarks == old @old_bookmarks

  code = billing.code()
  @sheets[code] = work.firm().notes
  if work.saved_trial() is some(trial) { @trials[code] = trial } else { @trials.swap_remove(code) }
  if work.game.is_solved() and not @has_solved(billing) { @solved.push(billing) }
}

pub fn Progress.notes_of(self, billing: Billing) -> Notes? { @sheets.get(billing.code()) }

pub fn Progress.trial_of(self, billing: Billing) -> SavedTrial? { @trials.get(billing.code()) }

pub fn Progress.work_on(self, billing: Billing) -> Work {
  claim result.game.puzzle == set_puzzle(billing)
  claim if @notes_of(billing) is none { result == Work(Game(set_puzzle(billing))) }
  claim if @trial_of(billing) is none { not result.is_in_trial() }

  // Work that was kept comes back just as it was.
  claim every played: Work {
    if played.game.puzzle == set_puzzle(billing)
        and @notes_of(billing) == played.firm().notes
        and @trial_of(billing) == played.saved_trial() {
      result == played
    }
  }

  var work = Work(Game(set_puzzle(billing)))
  if @notes_of(billing) is some(notes) { work.resume(notes, @trial_of(billing)) }
  work
}

pub fn Progress.has_solved(self, billing: Billing) -> Bool { @solved.has(billing) }

pub fn Progress.solved_at(self, level: Level) -> Int {
  @solved.count(billing => billing.level == level)
}
