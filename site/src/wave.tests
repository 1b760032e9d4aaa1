import ./levels { Billing, Level }
import ./ring { Radius }
import ./samples { small_puzzle }
import ./setter { set_puzzle }

test "every bout has a beat, and every beat has a bout" (radius: Radius) {
  ring = Ring(radius)
  beats = Set.of(ring.bouts().map(bout => beat_of(ring, bout.first, bout.second)))
  expect beats.size == last_beat(ring)
  for beat in 1..=last_beat(ring) { expect beats.has(beat) }
}

test "the wave begins with no wins, and ends with them all" {
  set = set_puzzle(Billing { level: each(Level.all), number: 1 })
  for wrestler in set.ring.wrestlers() {
    expect wins_by(set, wrestler, 0) == 0
    expect wins_by(set, wrestler, last_beat(set.ring)) == set.answer.wins(set.ring, wrestler)
  }
}

test "the wave starts at the left" {
  expect rivals_on(Ring(1), 2, 1) == [0, 5] and rivals_on(Ring(1), 4, 7) == [1, 6]
  expect wins_by(small_puzzle(), 2, 1) == 2 and wins_by(small_puzzle(), 2, 2) == 3
}

test "those who tie for the most wins are all champions" {
  expect champions(small_puzzle()) == [2, 3] and most_wins(small_puzzle()) == 3
}

test "each winner on a beat sounds her move once" {
  expect winning_moves(small_puzzle(), 1) == [:twister]
  expect winning_moves(small_puzzle(), 3) == [:volcano]
}
