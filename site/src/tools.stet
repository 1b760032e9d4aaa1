// The row of buttons for taking things back.
import icons { Drawing, Icon }
import widgets/dialog
import ./game { Game }
import ./selection
import ./session

pub view Tools() {
  <div class="tools">
    <Tool
      label="Undo"
      icon={icons.undo_2}
      disabled={not session.can_undo}
      on.click={session.undo_step()}
    />
    <Tool
      label="Redo"
      icon={icons.redo_2}
      disabled={not session.can_redo}
      on.click={session.redo_step()}
    />
    <Tool
      label="Erase"
      icon={icons.eraser}
      disabled={not selection.can_mark}
      on.click={selection.erase()}
    />
    <Tool label="Start over" icon={icons.rotate_ccw} on.click={ask_to_start_over()}/>
  </div>
}

action ask_to_start_over() {
  skip if running

  // A trial only adds to its firm sheet, so this says that both are blank.
  is_blank = session.game == Game(copy session.game.puzzle)
  if not is_blank {
    ending = if session.is_in_trial { ", and ends the trial" } else { "" }
    is_agreed = await dialog.confirm(
      "Start this ring over?",
      detail: "This erases all that you’ve written on the ring and its chart{ending}. Undo can bring it back, until you reload or leave the match.",
      accept: "Yes, start over",
      decline: "Keep my work",
      is_destructive: true,
    )

    if not is_agreed { return }
  }

  session.start_over()
}

pub view Tool(label: Str, icon: Drawing, ...button) {
  <button class="tool ghost icon" aria-label={label} data-tip={label} ...>
    <Icon name={icon}/>
  </button>
}
