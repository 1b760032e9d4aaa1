// The button that starts a trial, or else the three that end it.
import ./session

pub view TrialButtons() {
  <div class="trial-buttons" role="group" aria-label="Trial">
    if session.is_in_trial {
      <button class="ending" on.click={session.keep_trial()}>"Keep"</button>
      <button class="ending" on.click={session.drop_trial()}>"Drop"</button>
      <button
        class="ending"
        disabled={session.work.supposed() is none}
        on.click={session.rule_out_supposition()}
      >
        "Rule it out"
      </button>
    } else {
      <button disabled={session.is_solved} on.click={session.start_trial()}>"What if"</button>
    }
  </div>
}
