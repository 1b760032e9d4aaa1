// The hint that's showing. It comes in three presses: where to look, why, and then written in.
import ./clues { Clue }
import ./hints { next_hint }
import ./ring { Wrestler }
import ./session
import ./work { Work }

// Here the ring and the hint fit the screen together, by the styles in app.css.
const upright_phone = "(width < 40rem) and (height >= 40rem)"

// A hint is about the work as it stood when it was asked for, so any change puts it away.
var asked_about: Work? = none
pub var is_explained = false

pub live hint = if @asked_about == session.work { next_hint(session.game) } else { none }
pub live subject = @hint?.subject()
pub live clues = if @hint is some(:step(step)) { step.clues() } else { List<Clue>() }

// Otherwise the hint would come back if the game came round to where it was.
task forget_old_hint {
  restart on session.work

  if @asked_about != session.work { put_away() }
}

pub fn go_on() {
  // A hint would tell the player whether the guess is right.
  if session.is_in_trial { return }
  match @hint {
    none => (@asked_about, @is_explained) = (some(copy session.work), false)
    some(:step(_)) if not @is_explained => @is_explained = true
    some(shown) => {
      session.follow_hint(shown)
      put_away()
    }
  }

  // What's marked in pink has to be in view.
  if @subject is some(:entry(_)) { session.show_chart(true) }
  if Window.matches_media(upright_phone) { Window.scroll_into_view("arena") }
}

pub fn put_away() { @asked_about = none }

pub fn marks_wrestler(wrestler: Wrestler) -> Bool {
  @subject == :wrestler(wrestler) or @clues.any(clue => match clue {
    :wins(counted, _) => counted == wrestler
    :victory(a, b) | :draw(a, b) => a == wrestler or b == wrestler
    else => false
  })
}
