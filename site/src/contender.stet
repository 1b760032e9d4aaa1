// A wrestler in her place in the ring, as a button.
import ./coach
import ./figure { Figure, HatState }
import ./finale
import ./ring { Wrestler }
import ./selection
import ./session
import ./shapes { Point, position_of, starburst }
import ./wave { champions, rivals_on, wins_by }
import ./words { describe_wrestler, name_of, trial_note }

const glory = starburst(62.0, 20)

live puzzle = session.game.puzzle
live golden = if finale.is_over { champions(@puzzle) } else { List<Wrestler>() }

pub fn spot(wrestler: Wrestler) -> Point { position_of(@puzzle.ring.places[wrestler]) }

pub view Contender(wrestler: Wrestler) {
  rivals = rivals_on(@puzzle.ring, wrestler, finale.beat else 0)
  shift = lunge(wrestler, rivals)
  hat = hat_state(wrestler)
  is_trying = session.work.is_trying(:wrestler(wrestler))

  <g
    class="wrestler"
    class.marked={coach.marks_wrestler(wrestler)}
    class.supposed={is_supposed(wrestler)}
    id="wrestler-{wrestler}"
    transform="translate({spot(wrestler).text()})"
    role="button"
    tabindex={if wrestler == (selection.picked else @puzzle.ring.center()) { 0 } else { -1 }}
    aria-pressed={selection.picked == wrestler}
    aria-label="{describe_wrestler(session.game, wrestler)}{trial_note(is_trying)}"
    aria-description={if hat == :broken { some("Her number can’t be met.") } else { none }}
    on.click={selection.pick(wrestler)}
    on.focus={selection.pick(wrestler)}
    on.keydown.enter={selection.pick(wrestler)}
    on.keydown.space.prevent={selection.pick(wrestler)}
  >
    if is_trying {
      <rect class="trial-square" x="-42" y="-42" width="84" height="84" rx="4"/>
    }
    <circle class="halo" r="48"/>
    if @golden.has(wrestler) { <polygon class="glory" points={glory}/> }
    <g
      class="stance"
      class.winning={rivals.any(rival => @puzzle.answer.outcome(wrestler, rival) == :win)}
      class.losing={rivals.any(rival => @puzzle.answer.outcome(wrestler, rival) == :loss)}
      style.translate="{shift.x.round()}px {shift.y.round()}px"
    >
      <Figure
        moves={session.game.notes.moves[wrestler]}
        is_named={@puzzle.is_named(wrestler)}
        number={hat_number(wrestler)}
        hat={hat}
        complexion={wrestler * 7 % 11 % 3}
      />
    </g>
    <g class="focus-ring"><circle r="52"/><circle r="52"/></g>
  </g>
}

// In the wave, she throws herself at those she beats, and is knocked back by those who beat her.
fn lunge(wrestler: Wrestler, rivals: [Wrestler]) -> Point {
  var at = spot(wrestler)
  for rival in rivals {
    at = at.toward(spot(rival), match @puzzle.answer.outcome(wrestler, rival) {
      :win => 0.2
      :draw => 0.08
      :loss => -0.1
    })
  }

  at.minus(spot(wrestler))
}

// Once the ring is solved, every hat shows its wins, and counts them up as the wave passes.
fn hat_number(wrestler: Wrestler) -> Int? {
  if finale.beat is some(beat) { return wins_by(@puzzle, wrestler, beat) }
  if session.is_solved { return @puzzle.answer.wins(@puzzle.ring, wrestler) }
  @puzzle.wins_shown(wrestler)
}

fn hat_state(wrestler: Wrestler) -> HatState {
  if session.is_solved {
    return if @golden.has(wrestler) { :golden } else { :open }
  }

  wins = @puzzle.wins_shown(wrestler) else return :open
  if session.broken_clues.has(:wins(wrestler, wins)) { return :broken }
  tally = session.game.tally(wrestler)
  if tally.open == 0 and tally.won == wins { :met } else { :open }
}

fn is_supposed(wrestler: Wrestler) -> Bool { session.work.supposed() == :wrestler(wrestler) }

// A hint or a trial's question speaks of wrestlers by name, so they wear theirs as a belt.
pub view NameTag(wrestler: Wrestler) {
  <g
    class="name-tag"
    class.supposed={is_supposed(wrestler)}
    transform="translate({spot(wrestler).text()})"
    aria-hidden="true"
  >
    <rect x="-20" y="0" width="40" height="12" rx="6"/>
    <text y="9.2">{name_of(wrestler)}</text>
  </g>
}
