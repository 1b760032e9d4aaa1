// The chart, drawn as a star with a line for each entry, and again as a list.
import ./chart { Pairing, pairings }
import ./coach
import ./emblems { Badge, Medal }
import ./moves { Move }
import ./session
import ./shapes { Point, arrow, polar }
import ./words { describe_entry, trial_note }

const star_radius = 118.0
const medal_radius = 23.0

fn corner_of(move: Move) -> Point { polar(star_radius, F64(Int(move)) / 5.0 - 0.25) }

fn winner_of(pairing: Pairing) -> Move? {
  session.game.notes.winner_of(pairing.first, pairing.second)
}

// The ends of an entry's line, which runs from the winner to the loser.
fn ends_of(pairing: Pairing) -> (Point, Point) {
  (first, second) = (corner_of(pairing.first), corner_of(pairing.second))
  if winner_of(pairing) == pairing.second { (second, first) } else { (first, second) }
}

pub view ChartCard() {
  filled = pairings.count(pairing => winner_of(pairing) is not none)

  <section class="panel chart-card" aria-label="The chart">
    <hgroup>
      <h2>"The chart " <small>"{filled} of {pairings.size}"</small></h2>
      <p>"Each move beats two and loses to two. Press a circle to set or turn its arrow."</p>
    </hgroup>
    <svg class="star" viewBox="-142 -146 284 270" role="group" aria-label="Which move beats which">
      for i, pairing in pairings key i { <Line pairing={pairing}/> }
      for move in Move.all {
        <g transform="translate({corner_of(move).text()})">
          <Medal move={move} radius={medal_radius}/>
        </g>
      }
      for i, pairing in pairings key i { <Entry pairing={pairing}/> }
    </svg>
    <ul>
      for move in Move.all { <VictimsRow move={move}/> }
    </ul>
  </section>
}

view Line(pairing: Pairing) {
  winner = winner_of(pairing)
  (from, to) = ends_of(pairing)

  <g class="line move-{winner?.name else "unknown"}" class.filled={winner is not none}>
    <path d="M{from.text()}L{to.text()}"/>
    if winner is not none {
      <path
        class="tip"
        d="M{-medal_radius - 2.0} 0l-14-6.5v13Z"
        transform="translate({to.text()}) rotate({from.degrees_to(to).to_fixed(0)})"
      />
    }
  </g>
}

view Entry(pairing: Pairing) {
  winner = winner_of(pairing)
  (from, to) = ends_of(pairing)
  is_given = session.game.puzzle.is_charted(pairing.first, pairing.second)
  is_trying = session.work.is_trying(:entry(pairing))
  is_marked = coach.subject == :entry(pairing)
  label = "{describe_entry(session.game, pairing)}{trial_note(is_trying)}"

  <g
    class="entry move-{winner?.name else "unknown"}"
    class.filled={winner is not none}
    class.given={is_given}
    class.marked={is_marked}
    id="entry-{pairing.first.name}-{pairing.second.name}"
    transform="translate({from.toward(to, 0.5).text()})"
    role="button"
    tabindex="0"
    aria-label={label}
    aria-disabled={is_given or session.is_solved or session.work.is_locked(:entry(pairing))}
    on.click={session.cycle_entry(pairing)}
    on.keydown.enter={if not event.repeat { session.cycle_entry(pairing) }}
    on.keydown.space.prevent={if not event.repeat { session.cycle_entry(pairing) }}
  >
    if is_trying {
      <rect class="trial-square" x="-15" y="-15" width="30" height="30" rx="2"/>
    }
    <circle class="reach" r="21"/>
    // The focus goes outside a hint's pink, so that both show.
    <circle class="focus-ring" r={if is_marked { 25.0 } else { 21.0 }}/>
    <circle class="disk" r={if is_trying { 12.5 } else { 15.0 }}/>
    if winner is none {
      <text y="6">"?"</text>
    } else {
      <path d={arrow} transform="rotate({from.degrees_to(to).to_fixed(0)}) scale(1.3)"/>
    }
  </g>
}

view VictimsRow(move: Move) {
  victims = session.game.notes.sure_victims(move)
  is_broken = session.broken_clues.has(:two_each(move))

  <li
    class="move-{move.name}"
    class.broken={is_broken}
    class.marked={coach.clues.has(:two_each(move))}
  >
    <Badge move={move} class="pip"/>
    <span class="words">
      <b>{move.title}</b>
      <span class="verb">
        if not is_broken {
          " beats "
        } else if victims.size > 2 {
          " wins too many "
        } else {
          " loses too many "
        }
      </span>
    </span>
    for victim in victims {
      <Badge move={victim} class="pip"/>
      <span class="sr-only">"{victim.title} "</span>
    }
    for _ in victims.size..2 { <span class="pip blank"></span> }
  </li>
}
