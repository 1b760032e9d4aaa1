// The button that starts a trial, or else the three that end it.
import ./coach
import ./keyboard
import ./session

pub view TrialButtons() {
  // The focus passes from button to button here, so a held Enter would start and end many trials.
  <div
    class="trial-buttons"
    role="group"
    aria-label="Trial"
    on.keydown.enter={if event.repeat { event.prevent_default() }}
  >
    if session.is_in_trial {
      <Ending label="Keep" tip="Make it all firm" keys="K" on.press={session.keep_trial()}/>
      <Ending
        id="drop"
        label="Drop"
        tip="Take it all back"
        keys="D"
        on.press={session.drop_trial()}
      />
      <Ending
        label="Rule it out"
        tip="Take it all back, and write the opposite"
        keys="O"
        disabled={session.work.supposed() is none}
        on.press={session.rule_out_supposition()}
      />
    } else {
      <button
        id="what-if"
        data-tip="Try a guess"
        data-tip-keys="I"
        disabled={session.is_solved}
        on.click={
          coach.start_trial()
          keyboard.keep_place()
        }
      >
        "What if"
      </button>
    }
  </div>
}

view Ending(label: Str, tip: Str, keys: Str, on.press, ...button) {
  <button
    class="ending"
    data-tip={tip}
    data-tip-keys={keys}
    on.click={
      on.press()
      keyboard.keep_place()
    }
    ...
  >
    {label}
  </button>
}
