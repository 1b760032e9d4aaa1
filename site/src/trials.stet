// Starts and ends a trial on the page, without losing the keyboard's focus.
import ./in_view { bring_words_into_view }
import ./session

pub fn start() {
  keeping_focus(() => {
    session.take_step(it => it.start_trial())
    bring_words_into_view()
  })
}

pub fn keep() {
  keeping_focus(() => session.take_step(it => it.keep_trial()))
}

pub fn drop() {
  keeping_focus(() => session.take_step(it => it.drop_trial()))
}

pub fn rule_out() {
  keeping_focus(() => session.take_step(it => it.rule_out_supposition()))
}

// Makes a press that may start or end a trial, which takes some buttons away and disables others.
// If that leaves no control with the focus, it goes to the trial's buttons.
pub fn keeping_focus(press: fn()) {
  was_in_trial = session.is_in_trial
  press()
  if session.is_in_trial != was_in_trial { rescue_focus() }
}

action rescue_focus() {
  restart if running

  await next_draw()
  if Window.find(`button:focus:enabled, [role="button"]:focus`, "id").is_empty() {
    Window.focus(if session.is_in_trial { "drop" } else { "what-if" })
  }
}
