// The game that's being played, and every way to change it.
import extra/undo { History }
import ./chart { Pairing }
import ./game { Game }
import ./levels { Billing }
import ./moves { Move }
import ./ring { Wrestler }
import ./setter { set_puzzle }

pub var game = Game(set_puzzle(Billing { level: :undercard, number: 1 }))
pub var selected: Wrestler? = none
var history = History<Game>.new()

pub live broken_clues = @game.broken_clues()
pub live is_solved = @game.is_solved()
pub live can_undo = @history.can_undo() and not @is_solved
pub live can_redo = @history.can_redo() and not @is_solved

pub live can_mark =
  not @is_solved and @selected is some(chosen) and not @game.puzzle.is_named(chosen)

pub fn select(wrestler: Wrestler) { @selected = wrestler }

// Makes one step that Undo can take back. A ring that's solved stays as it is.
fn write(change: fn(edit Game)) {
  var changed = copy @game
  change(edit changed)
  if @is_solved or changed == @game { return }
  @history.record(replace(edit @game, changed))
}

pub fn choose(move: Move) {
  wrestler = @selected else return
  write(it => it.choose(wrestler, move))
}

pub fn cross_out(move: Move) {
  wrestler = @selected else return
  write(it => it.cross_out(wrestler, move))
}

pub fn erase() {
  wrestler = @selected else return
  write(it => it.erase(wrestler))
}

pub fn cycle_entry(pairing: Pairing) { write(it => it.cycle_entry(pairing.first, pairing.second)) }

pub fn undo_step() {
  if @can_undo { @history.undo(edit @game) }
}

pub fn redo_step() {
  if @can_redo { @history.redo(edit @game) }
}
