// The keyboard's shortcuts.
import widgets/shortcuts { Command, Keys, Listener }
import ./coach
import ./moves { Move }
import ./ring { Direction }
import ./selection
import ./session
import ./trials

pub type Action =
  | choose(Move)
  | cross_out(Move)
  | step(Direction)
  | erase
  | undo
  | redo
  | check
  | hint
  | start_trial
  | keep_trial
  | drop_trial
  | rule_out_supposition

// The keys lie as the buttons do, with each move's cross under it.
pub table keys_for(move: Move) -> (Keys, Keys) {
  :condor    => ("1", "q")
  :puma      => ("2", "w")
  :lightning => ("3", "e")
  :twister   => ("4", "r")
  :volcano   => ("5", "t")
}

const move_commands: List<Command<Action>> = Move.all.flat_map(move => [
  Command { id: Action.choose(move), label: move.title, keys: keys_for(move).0 },
  Command { id: Action.cross_out(move), label: "Cross out {move.title}", keys: keys_for(move).1 },
])

const other_commands: List<Command<Action>> = [
  Command { id: :step(:left), label: "Wrestler to the left", keys: "left" },
  Command { id: :step(:right), label: "Wrestler to the right", keys: "right" },
  Command { id: :step(:up), label: "Wrestler above", keys: "up" },
  Command { id: :step(:down), label: "Wrestler below", keys: "down" },
  Command { id: :erase, label: "Erase", keys: "backspace" },
  Command { id: :check, label: "Check: count my mistakes", keys: "c" },
  Command { id: :hint, label: "Hint, and then more of it", keys: "h" },
  Command { id: :start_trial, label: "What if: start a trial", keys: "i" },
  Command { id: :keep_trial, label: "Keep the trial", keys: "k" },
  Command { id: :drop_trial, label: "Drop the trial", keys: "d" },
  Command { id: :rule_out_supposition, label: "Rule out its guess", keys: "o" },
  Command { id: :undo, label: "Undo", keys: "mod+z" },
  Command { id: :redo, label: "Redo", keys: "mod+shift+z" },
]

pub const commands = move_commands + other_commands

var listener = Listener()

pub fn press(event: KeyEvent) {
  wanted = @listener.press(event, commands) else return

  // Undo, Redo and a mark that solves the ring can start or end a trial too.
  trials.keeping_focus(() => carry_out(wanted, is_held: event.repeat))
}

fn carry_out(wanted: Action, is_held: Bool) {
  match wanted {
    // A key that's held down would otherwise switch its move on and off.
    :choose(_) | :cross_out(_) if is_held => {}
    :choose(move) => selection.choose(move)
    :cross_out(move) => selection.cross_out(move)
    :step(direction) => step(direction)
    :erase => selection.erase()
    :check => if not is_held { coach.check() }
    :hint => if not is_held { coach.go_on() }
    :start_trial => trials.start()
    :keep_trial => trials.keep()
    :drop_trial => trials.drop()
    :rule_out_supposition => trials.rule_out()
    :undo => session.undo_step()
    :redo => session.redo_step()
  }
}

fn step(direction: Direction) {
  next = match selection.picked {
    some(wrestler) => session.game.puzzle.ring.step(wrestler, direction)
    none => session.game.puzzle.ring.center()
  }

  selection.pick(next)
  Window.focus("wrestler-{next}")
}
