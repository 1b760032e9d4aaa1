// The help that's showing, which is a count of mistakes or a hint. A hint comes in three presses:
// where to look, why, and then written in.
import ./clues { Clue }
import ./hints { next_hint }
import ./in_view { bring_words_into_view }
import ./phone_card
import ./ring { Wrestler }
import ./session
import ./work { Work }

type Help = hint | count

// Help is about the work as it stood when it was asked for, so any change puts it away.
var asked_about: Work? = none
var asked_for = Help.hint
pub var is_explained = false

// Each press of Check draws the count afresh, so that a screen reader says it again.
pub var checks = 0

live showing = if @asked_about == session.work { some(@asked_for) } else { none }
pub live mistake_count = if @showing == :count { session.work.mistake_count() } else { none }
pub live hint = if @showing == :hint { next_hint(session.game) } else { none }
pub live subject = @hint?.subject()
pub live clues = if @hint is some(:step(step)) { step.clues() } else { List<Clue>() }

// Otherwise the help would come back if the game came round to where it was.
task forget_old_help {
  restart on session.work

  if @asked_about != session.work { put_away() }
}

pub fn go_on() {
  // A hint would tell the player whether the guess is right.
  if session.is_in_trial { return }
  match @hint {
    none => ask_for(:hint)
    some(:step(_)) if not @is_explained => @is_explained = true
    some(shown) => {
      session.follow_hint(shown)
      put_away()
    }
  }

  // What's marked in pink has to be in view.
  if @subject is some(:entry(_)) { phone_card.show_chart(true) }
  bring_words_into_view()
}

pub fn check() {
  if not session.work.can_be_checked() { return }
  ask_for(:count)
  @checks += 1
  bring_words_into_view()
}

fn ask_for(help: Help) {
  (@asked_about, @asked_for, @is_explained) = (some(copy session.work), help, false)
}

pub fn put_away() { @asked_about = none }

pub fn marks_wrestler(wrestler: Wrestler) -> Bool {
  @subject == :wrestler(wrestler) or @clues.any(clue => match clue {
    :wins(counted, _) => counted == wrestler
    :victory(a, b) | :draw(a, b) => a == wrestler or b == wrestler
    else => false
  })
}
