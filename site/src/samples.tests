// Samples for other files' tests: a small ring that was worked out by hand, and random sheets.
import random { Rng }
import ./chart { Chart, pairings }
import ./clues { Answer, Clue }
import ./deduce { chart_rules }
import ./game { Game }
import ./moves { Move }
import ./puzzle { Puzzle }
import ./ring { Ring }

pub const small_ring = Ring(1)

// Condor beats Puma and Lightning, Puma beats Lightning and Twister, and so on round.
pub fn plain_chart() -> Chart {
  Chart.from_circle([:condor, :puma, :lightning, :twister, :volcano]) else panic("it's a circle")
}

//       0 Condor   1 Puma
//  2 Twister  3 Condor  4 Lightning
//       5 Volcano  6 Puma
pub fn small_answer() -> Answer {
  moves: List<Move> = [:condor, :puma, :twister, :condor, :lightning, :volcano, :puma]
  Answer { chart: plain_chart(), moves }
}

pub fn small_clues() -> List<Clue> {
  chart_rules + [
    :named(0, :condor),
    :named(1, :puma),
    :named(2, :twister),
    :named(4, :lightning),
    :charted(:volcano, :puma),
    :victory(0, 1),
    :victory(2, 0),
    :draw(0, 3),
    :wins(2, 3),
    :wins(3, 3),
    :wins(4, 0),
    :wins(5, 2),
    :wins(6, 1),
  ]
}

pub fn small_puzzle() -> Puzzle {
  Puzzle.of(small_ring, small_clues(), small_answer()) else panic("the sample is a fair puzzle")
}

// Sheets run from nearly blank to full, and from nearly right to all wrong.
pub fn write_at_random(edit game: Game, edit rng: Rng) {
  answer = copy game.puzzle.answer
  (blank_tenths, stray_tenths) = (3 * rng.below(4), 1 + 3 * rng.below(4))
  for wrestler, right in answer.moves {
    if rng.below(10) < blank_tenths {
      for _ in 0..rng.below(5) { game.cross_out(wrestler, Move.all[rng.below(5)]) }
    } else {
      game.choose(
        wrestler,
        if rng.below(10) < stray_tenths { Move.all[rng.below(5)] } else { right },
      )
    }
  }

  for pairing in pairings {
    if rng.below(10) < blank_tenths { continue }
    (a, b) = (pairing.first, pairing.second)
    is_backward = rng.below(20) < stray_tenths
    game.write_entry(a, b, if answer.chart.beats(a, b) != is_backward { a } else { b })
  }
}
