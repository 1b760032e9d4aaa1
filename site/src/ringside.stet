// The card that says how the match stands, and gives hints.
import icons { Icon }
import ./coach
import ./explain { explanation, nudge }
import ./hints { Hint }
import ./session
import ./tools { Tool, Tools }
import ./words { describe_standing }

pub view Ringside() {
  <section class="panel ringside" aria-label="Ringside">
    <div class="bar">
      <Tools/>
      <button class="primary" disabled={session.is_solved} on.click={coach.go_on()}>
        <Icon name={icons.lightbulb}/>
        match coach.hint {
          none => "Hint"
          some(:mistake(_)) => "Erase it"
          some(:step(_)) => if coach.is_explained { "Write it in" } else { "Why?" }
        }
      </button>
    </div>
    <div role="status">
      if coach.hint is some(hint) {
        <HintNote hint={hint}/>
      } else {
        <p class="standing">{describe_standing(session.game)}</p>
      }
    </div>
  </section>
}

view HintNote(hint: Hint) {
  <div class="hint">
    <div class="lines">
      if coach.is_explained and hint is :step(step) {
        for i, line in explanation(session.game, step) key i { <p>{line}</p> }
      } else {
        <p>{nudge(session.game, hint)}</p>
      }
    </div>
    <Tool label="Close the hint" icon={icons.x} on.click={coach.put_away()}/>
  </div>
}
