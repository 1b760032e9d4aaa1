// The game that's being played, and every way to change it.
import extra/undo { History }
import widgets/dialog
import ./address
import ./chart { Pairing }
import ./finale
import ./game { Game }
import ./hints { Hint, follow }
import ./levels { Billing }
import ./moves { Move }
import ./panpipes
import ./ring { Wrestler }
import ./saves
import ./work { Work }

pub var billing = address.named_match() else saves.bookmarks.latest()
pub var work = saves.progress.work_on(@billing)
pub var selected: Wrestler? = none

// A phone has room under the ring for the chart or the moves, but not for both.
pub var shows_chart = false

var history = History<Work>.new()

pub live game = @work.game
pub live broken_clues = @game.broken_clues()
pub live is_solved = @game.is_solved()
pub live is_in_trial = @work.is_in_trial()
pub live can_undo = @history.can_undo() and not @is_solved
pub live can_redo = @history.can_redo()

pub live can_mark = not @is_solved
  and @selected is some(chosen)
  and not @game.puzzle.is_named(chosen)
  and not @work.is_locked(:wrestler(chosen))

pub fn can_mark_with(move: Move) -> Bool {
  @can_mark and @selected is some(chosen) and @work.choices(chosen).has(move)
}

pub fn open(wanted: Billing) {
  (@billing, @work, @selected) = (wanted, saves.progress.work_on(wanted), none)
  @shows_chart = false
  @history.clear()
  finale.stop()
}

// If another tab has written on this match, then Undo here mustn't wipe out its work.
pub fn follow_other_tab() {
  notes = saves.progress.notes_of(@billing) else return
  trial = saves.progress.trial_of(@billing)
  if notes == @work.firm().notes and trial == @work.saved_trial() { return }
  @work.resume(notes, trial)
  @history.clear()
  finale.stop()
}

fn save() { saves.save_work(@billing, @work) }

pub fn select(wrestler: Wrestler) { (@selected, @shows_chart) = (some(wrestler), false) }

pub fn show_chart(is_shown: Bool) { @shows_chart = is_shown }

// Makes one step that Undo can take back. A ring that's solved stays as it is.
fn take_step(change: fn(edit Work)) {
  var changed = copy @work
  change(edit changed)
  if @is_solved or changed == @work { return }
  @history.record(replace(edit @work, changed))
  save()
  if @is_solved {
    (@selected, @shows_chart) = (none, false)
    finale.play()
  }
}

fn write(change: fn(edit Game)) {
  var written = copy @game
  change(edit written)
  take_step(it => it.write(written))
}

// A trial only adds to its firm sheet, so this says that both are blank.
live is_blank = @game == Game(copy @game.puzzle)

pub action start_over() {
  skip if running

  if not @is_blank {
    ending = if @is_in_trial { ", and ends the trial" } else { "" }
    is_agreed = await dialog.confirm(
      "Start this ring over?",
      detail: "This erases all that you’ve written on the ring and its chart{ending}. Undo can bring it back, until you reload or leave the match.",
      accept: "Yes, start over",
      decline: "Keep my work",
      is_destructive: true,
    )

    if not is_agreed { return }
  }

  // There may be nothing to erase, as when another tab has started over in the meantime.
  fresh = Work(Game(copy @game.puzzle))
  if fresh == @work { return }
  @history.record(replace(edit @work, fresh))
  save()
  finale.stop()
}

pub fn choose(move: Move) {
  wrestler = @selected else return
  if can_mark_with(move) and @game.notes.move_of(wrestler) != move { panpipes.play([move]) }
  write(it => it.choose(wrestler, move))
}

pub fn cross_out(move: Move) {
  wrestler = @selected else return
  write(it => it.cross_out(wrestler, move))
}

pub fn erase() {
  wrestler = @selected else return
  write(it => it.erase(wrestler))
}

pub fn cycle_entry(pairing: Pairing) { write(it => it.cycle_entry(pairing.first, pairing.second)) }

pub fn follow_hint(hint: Hint) { write(it => follow(edit it, hint)) }

pub fn start_trial() { take_step(it => it.start_trial()) }

pub fn keep_trial() { take_step(it => it.keep_trial()) }

pub fn drop_trial() { take_step(it => it.drop_trial()) }

pub fn rule_out_supposition() { take_step(it => it.rule_out_supposition()) }

pub fn undo_step() {
  if @can_undo {
    @history.undo(edit @work)
    save()
  }
}

pub fn redo_step() {
  if @can_redo {
    @history.redo(edit @work)
    save()
    finale.stop()
  }
}
