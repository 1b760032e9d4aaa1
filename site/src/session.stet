// The work on the match that's open, and the steps that Undo can take back. Every change to the
// work is made here, and saved at once.
import extra/undo { History }
import ./address
import ./chart { Pairing }
import ./finale
import ./game { Game }
import ./hints { Hint, follow }
import ./levels { Billing }
import ./saves
import ./selection
import ./work { Work }

pub var billing = address.named_match() else saves.bookmarks.latest()
pub var work = saves.progress.work_on(@billing)
var history = History<Work>.new()

pub live game = @work.game
pub live broken_clues = @game.broken_clues()
pub live is_solved = @game.is_solved()
pub live is_in_trial = @work.is_in_trial()
pub live can_undo = @history.can_undo() and not @is_solved
pub live can_redo = @history.can_redo()

pub fn open(wanted: Billing) {
  (@billing, @work) = (wanted, saves.progress.work_on(wanted))
  @history.clear()
  selection.clear()
  finale.stop()
}

// If another tab has written on this match, then Undo here mustn't wipe out its work.
pub fn follow_other_tab() {
  notes = saves.progress.notes_of(@billing) else return
  trial = saves.progress.trial_of(@billing)
  if notes == @work.firm().notes and trial == @work.saved_trial() { return }
  @work.resume(notes, trial)
  @history.clear()
  finale.stop()
}

// Makes one step that Undo can take back, unless it would change nothing.
fn step_to(take next: Work) {
  if next == @work { return }
  @history.record(replace(edit @work, next))
  save()
  if @is_solved {
    selection.clear()
    finale.play()
  } else {
    finale.stop()
  }
}

// A ring that's solved stays as it is, unless it's started over.
pub fn take_step(change: fn(edit Work)) {
  if @is_solved { return }
  var changed = copy @work
  change(edit changed)
  step_to(changed)
}

pub fn start_over() { step_to(Work(Game(copy @game.puzzle))) }

pub fn write(change: fn(edit Game)) {
  var written = copy @game
  change(edit written)
  take_step(it => it.write(written))
}

pub fn cycle_entry(pairing: Pairing) { write(it => it.cycle_entry(pairing.first, pairing.second)) }

pub fn follow_hint(hint: Hint) { write(it => follow(edit it, hint)) }

pub fn undo_step() {
  if @can_undo {
    @history.undo(edit @work)
    save()
  }
}

pub fn redo_step() {
  if @can_redo {
    @history.redo(edit @work)
    save()
    finale.stop()
  }
}

fn save() { saves.save_work(@billing, @work) }
