// The ring, with its wrestlers and the results of their bouts.
import ./chart { Outcome }
import ./coach
import ./figure { Figure, HatState }
import ./ring { Bout, Wrestler }
import ./session
import ./shapes { Point, arrow, equals_sign, pitch, position_of }
import ./venue { Venue, mat_radius }
import ./words { describe_bout, describe_wrestler, name_of }

live ring = session.game.puzzle.ring

fn spot(wrestler: Wrestler) -> Point { position_of(@ring.places[wrestler]) }

pub view Arena() {
  // The wrestlers are scaled to fill the mat, however many there are.
  scale = mat_radius / (pitch * F64(@ring.radius) + 62.0)

  <svg class="arena" viewBox="-495 -430 990 860" role="group" aria-label="The ring">
    <Venue/>
    <g transform="scale({scale.to_fixed(3)})" key={session.game.puzzle.clues}>
      for wrestler in @ring.wrestlers() { <Contender wrestler={wrestler}/> }
      for bout in @ring.bouts() key (bout.first, bout.second) { <BoutMark bout={bout}/> }
      for wrestler in @ring.wrestlers() {
        if coach.marks_wrestler(wrestler) { <NameTag wrestler={wrestler}/> }
      }
    </g>
  </svg>
}

fn hat_state(wrestler: Wrestler) -> HatState {
  wins = session.game.puzzle.wins_shown(wrestler) else return :open
  if session.broken_clues.has(:wins(wrestler, wins)) { return :broken }
  tally = session.game.tally(wrestler)
  if tally.open == 0 and tally.won == wins { :met } else { :open }
}

view Contender(wrestler: Wrestler) {
  game = session.game

  <g
    class="wrestler"
    class.marked={coach.marks_wrestler(wrestler)}
    id="wrestler-{wrestler}"
    transform="translate({spot(wrestler).text()})"
    role="button"
    tabindex={if wrestler == (session.selected else @ring.center()) { 0 } else { -1 }}
    aria-pressed={session.selected == wrestler}
    aria-label={describe_wrestler(game, wrestler)}
    on.click={session.select(wrestler)}
    on.focus={session.select(wrestler)}
    on.keydown.enter={session.select(wrestler)}
  >
    <circle class="halo" r="48"/>
    <Figure
      moves={game.notes.moves[wrestler]}
      is_named={game.puzzle.is_named(wrestler)}
      number={game.puzzle.wins_shown(wrestler)}
      hat={hat_state(wrestler)}
      complexion={wrestler * 7 % 11 % 3}
    />
  </g>
}

// Hints speak of wrestlers by name.
view NameTag(wrestler: Wrestler) {
  <g class="name-tag" transform="translate({spot(wrestler).text()})" aria-hidden="true">
    <rect x="-21" y="38" width="42" height="14" rx="7"/>
    <text y="48.5">{name_of(wrestler)}</text>
  </g>
}

// An arrow from the winner to the loser, or an equals sign for a draw.
view BoutMark(bout: Bout) {
  outcome = session.game.outcome(bout.first, bout.second) else return
  is_given = session.game.puzzle.result_shown(bout.first, bout.second) is not none
  (first, second) = (spot(bout.first), spot(bout.second))
  degrees = match outcome {
    :win => first.degrees_to(second)
    :loss => second.degrees_to(first)
    :draw => 0.0
  }

  <g
    class="bout"
    class.given={is_given}
    class.marked={coach.clues.any(clue => clue.is_result_of(bout))}
    class.broken={session.broken_clues.any(clue => clue.is_result_of(bout))}
    transform="translate({first.toward(second, 0.5).text()}) rotate({degrees.to_fixed(0)})"
    role="img"
    aria-label={describe_bout(session.game, bout)}
  >
    <circle r="10.5"/>
    <path d={if outcome == :draw { equals_sign } else { arrow }}/>
  </g>
}
