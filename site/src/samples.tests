// A small ring that was worked out by hand, for other files' tests.
import ./chart { Chart }
import ./clues { Answer }
import ./moves { Move }
import ./ring { Ring }

pub const small_ring = Ring(1)

// Condor beats Puma and Lightning, Puma beats Lightning and Twister, and so on round.
pub fn plain_chart() -> Chart {
  Chart.from_circle([:condor, :puma, :lightning, :twister, :volcano]) else panic("it's a circle")
}

//       0 Condor   1 Puma
//  2 Twister  3 Condor  4 Lightning
//       5 Volcano  6 Puma
pub fn small_answer() -> Answer {
  moves: List<Move> = [:condor, :puma, :twister, :condor, :lightning, :volcano, :puma]
  Answer { chart: plain_chart(), moves }
}
