// The ring, with its wrestlers and the results of their bouts.
import ./coach
import ./contender { Contender, NameTag, spot }
import ./finale
import ./ring { Bout }
import ./session
import ./shapes { arrow, equals_sign, pitch, starburst }
import ./venue { Venue, mat_radius }
import ./wave { beat_of }
import ./words { describe_bout }

const burst = starburst(22.0, 9)

live ring = session.game.puzzle.ring

pub view Arena() {
  // The wrestlers are scaled to fill the mat, however many there are.
  scale = mat_radius / (pitch * F64(@ring.radius) + 62.0)

  <svg
    id="arena"
    class="arena"
    class.solved={session.is_solved}
    viewBox="-495 -430 990 860"
    role="group"
    aria-label="The ring"
  >
    <Venue is_cheering={session.is_solved} is_in_trial={session.is_in_trial}/>
    <g transform="scale({scale.to_fixed(3)})" style.--scale={scale} key={session.billing}>
      for wrestler in @ring.wrestlers() { <Contender wrestler={wrestler}/> }
      // This name stays for the whole trial, so it mustn't cover a result.
      if session.work.supposed() is some(:wrestler(wrestler)) { <NameTag wrestler={wrestler}/> }
      for bout in @ring.bouts() key (bout.first, bout.second) { <BoutMark bout={bout}/> }
      for wrestler in @ring.wrestlers() {
        if coach.marks_wrestler(wrestler) { <NameTag wrestler={wrestler}/> }
      }
    </g>
  </svg>
}

// An arrow from the winner to the loser, or an equals sign for a draw.
view BoutMark(bout: Bout) {
  outcome = session.game.outcome(bout.first, bout.second) else return
  own_beat = beat_of(@ring, bout.first, bout.second)

  if finale.beat is some(beat) and beat < own_beat { return }

  is_given = session.game.puzzle.result_shown(bout.first, bout.second) is not none
  is_broken = session.broken_clues.any(clue => clue.is_result_of(bout))
  (first, second) = (spot(bout.first), spot(bout.second))
  degrees = match outcome {
    :win => first.degrees_to(second)
    :loss => second.degrees_to(first)
    :draw => 0.0
  }

  <g
    class="bout"
    class.given={is_given}
    class.marked={coach.clues.any(clue => clue.is_result_of(bout))}
    class.broken={is_broken}
    transform="translate({first.toward(second, 0.5).text()}) rotate({degrees.to_fixed(0)})"
    role="img"
    aria-label={describe_bout(session.game, bout)}
    aria-description={if is_broken { some("This result can’t be met.") } else { none }}
  >
    if finale.beat is not none { <polygon class="burst" points={burst}/> }
    <circle r="10.5"/>
    <path d={if outcome == :draw { equals_sign } else { arrow }}/>
  </g>
}
