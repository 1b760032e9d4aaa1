// The card that says how the match stands, counts mistakes and gives hints.
import icons { Icon }
import ./coach
import ./explain { explanation, nudge }
import ./hints { Hint }
import ./phone_card
import ./session
import ./tools { Tool, Tools }
import ./trial_buttons { TrialButtons }
import ./words { describe_mistakes, describe_standing, describe_supposition }

pub view Ringside() {
  <section
    id="ringside"
    class="panel ringside"
    class.in-trial={session.is_in_trial}
    aria-label="Ringside"
  >
    <div class="bar">
      <Tools/>
      <CardSwitch/>
      if not session.is_in_trial { <HintButton/> }
    </div>
    <div id="words" role="status">
      if coach.hint is some(hint) {
        <HintNote hint={hint}/>
      } else {
        <p class="standing">{describe_standing(session.game)}</p>
      }
      if coach.mistake_count is some(count) {
        <p class="count" key={coach.checks}>{describe_mistakes(count)}</p>
      }
      if session.is_in_trial {
        <p class="supposition">{describe_supposition(session.work)}</p>
      }
    </div>
    if not session.is_in_trial { <CheckButton/> }
    <TrialButtons/>
  </section>
}

// Only a phone shows this. It's red while it stands in for a red row that's out of sight.
view CardSwitch() {
  hides_red_row =
    not phone_card.shows_chart and session.broken_clues.any(clue => clue is :two_each(_))

  <button
    class="switch"
    class.broken={hides_red_row}
    aria-description={if hides_red_row { some("A row of the chart can’t be met.") } else { none }}
    on.click={phone_card.show_chart(not phone_card.shows_chart)}
  >
    if not phone_card.shows_chart {
      "Chart"
    } else if session.is_solved {
      "Result"
    } else {
      "Moves"
    }
  </button>
}

view CheckButton() {
  <button
    class="check"
    data-tip="Count my mistakes"
    data-tip-keys="C"
    disabled={session.is_solved}
    on.click={coach.check()}
  >
    "Check"
  </button>
}

view HintButton() {
  <button class="primary" disabled={session.is_solved} on.click={coach.go_on()}>
    <Icon name={icons.lightbulb}/>
    match coach.hint {
      none => "Hint"
      some(:mistake(_)) => "Erase it"
      some(:step(_)) => if coach.is_explained { "Write it in" } else { "Why?" }
    }
  </button>
}

view HintNote(hint: Hint) {
  <div class="hint">
    // The reasons begin at their top, however far the first words were scrolled.
    <div class="lines" key={coach.is_explained}>
      if coach.is_explained and hint is :step(step) {
        for i, line in explanation(session.game, step) key i { <p>{line}</p> }
      } else {
        <p>{nudge(session.game, hint)}</p>
      }
    </div>
    <Tool label="Close the hint" icon={icons.x} on.click={coach.put_away()}/>
  </div>
}
