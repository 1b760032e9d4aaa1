import ./samples { small_answer, small_clues, small_ring }

test "clues that settle everything make a puzzle" {
  puzzle = Puzzle.of(small_ring, small_clues(), small_answer()) else panic("it was refused")
  expect puzzle.wins_shown(3) == 3 and puzzle.wins_shown(1) is none
  expect puzzle.is_named(0) and not puzzle.is_named(3)
  expect puzzle.is_charted(:puma, :volcano) and not puzzle.is_charted(:puma, :condor)
}

test "a puzzle is refused if a wrestler is left in doubt" {
  vague = small_clues().filter(clue => clue is not :wins(_, _))
  expect Puzzle.of(small_ring, vague, small_answer()) is none
}

test "a puzzle is refused if the ring is settled but the chart isn't" {
  names = small_ring.wrestlers().map(each => Clue.named(each, small_answer().moves[each]))
  expect Puzzle.of(small_ring, names, small_answer()) is none
}

test "a puzzle is refused if a clue is false" {
  expect Puzzle.of(small_ring, small_clues() + [:wins(1, 2)], small_answer()) is none
}

test "a puzzle is refused if a move's row is left out, though the other four imply it" {
  clues = small_clues().filter(clue => clue != :two_each(:condor))
  expect deduce(small_ring, clues).are_complete()
  expect Puzzle.of(small_ring, clues, small_answer()) is none
}
