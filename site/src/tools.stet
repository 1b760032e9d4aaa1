// The row of buttons for taking things back.
import icons { Drawing, Icon }
import ./session

pub view Tools() {
  <div class="tools">
    <Tool
      label="Undo"
      icon={icons.undo_2}
      disabled={not session.can_undo}
      on.click={session.undo_step()}
    />
    <Tool
      label="Redo"
      icon={icons.redo_2}
      disabled={not session.can_redo}
      on.click={session.redo_step()}
    />
    <Tool
      label="Erase"
      icon={icons.eraser}
      disabled={not session.can_mark}
      on.click={session.erase()}
    />
    <Tool label="Start over" icon={icons.rotate_ccw} on.click={session.start_over()}/>
  </div>
}

pub view Tool(label: Str, icon: Drawing, ...button) {
  <button class="ghost icon" aria-label={label} data-tip={label} ...><Icon name={icon}/></button>
}
