// The button that starts a trial, or else the three that end it.
import ./session
import ./trials

pub view TrialButtons() {
  // The focus passes from button to button here, so a held Enter would start and end many trials.
  <div
    class="trial-buttons"
    role="group"
    aria-label="Trial"
    on.keydown.enter={if event.repeat { event.prevent_default() }}
  >
    if session.is_in_trial {
      <Ending label="Keep" tip="Make it all firm" keys="K" on.click={trials.keep()}/>
      <Ending id="drop" label="Drop" tip="Take it all back" keys="D" on.click={trials.drop()}/>
      <Ending
        label="Rule it out"
        tip="Take it all back, and write the opposite"
        keys="O"
        disabled={session.work.supposed() is none}
        on.click={trials.rule_out()}
      />
    } else {
      <button
        id="what-if"
        data-tip="Try a guess"
        data-tip-keys="I"
        disabled={session.is_solved}
        on.click={trials.start()}
      >
        "What if"
      </button>
    }
  </div>
}

view Ending(label: Str, tip: Str, keys: Str, ...button) {
  <button class="ending" data-tip={tip} data-tip-keys={keys} ...>{label}</button>
}
