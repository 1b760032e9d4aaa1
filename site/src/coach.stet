// The hint that's showing. It comes in three presses: where to look, why, and then written in.
import ./clues { Clue }
import ./game { Game }
import ./hints { next_hint }
import ./ring { Wrestler }
import ./session

// Here the ring and the hint fit the screen together, by the styles in app.css.
const upright_phone = "(width < 40rem) and (height >= 40rem)"

// A hint is about the game as it stood when it was asked for, so any change puts it away.
var asked_about: Game? = none
pub var is_explained = false

pub live hint = if @asked_about == session.game { next_hint(session.game) } else { none }
pub live subject = @hint?.subject()
pub live clues = if @hint is some(:step(step)) { step.clues() } else { List<Clue>() }

// Otherwise the hint would come back if the game came round to where it was.
task forget_old_hint {
  restart on session.game

  if @asked_about != session.game { put_away() }
}

pub fn go_on() {
  match @hint {
    none => (@asked_about, @is_explained) = (some(copy session.game), false)
    some(:step(_)) if not @is_explained => @is_explained = true
    some(shown) => {
      session.follow_hint(shown)
      put_away()
    }
  }

  // What's marked in pink has to be in view.
  if @subject is some(:entry(_)) { session.show_chart(true) }
  if Window.matches_media(upright_phone) { Window.scroll_into_view("arena") }
}

pub fn put_away() { @asked_about = none }

pub fn marks_wrestler(wrestler: Wrestler) -> Bool {
  @subject == :wrestler(wrestler) or @clues.any(clue => match clue {
    :wins(counted, _) => counted == wrestler
    :victory(a, b) | :draw(a, b) => a == wrestler or b == wrestler
    else => false
  })
}
