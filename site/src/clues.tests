import ./samples { small_answer }

test "wins are counted against neighbors only, and a draw isn't one" {
  ring = Ring(1)
  expect ring.wrestlers().map(each => small_answer().wins(ring, each)) == [1, 1, 3, 3, 0, 2, 1]
}

test "an answer fits true clues" {
  clues: List<Clue> = [
    :named(2, :twister),
    :wins(3, 3),
    :victory(5, 3),
    :draw(0, 3),
    :charted(:volcano, :puma),
  ]

  expect small_answer().fits(Ring(1), clues)
  expect not small_answer().fits(Ring(2), clues)
}

test "one false clue is enough to refuse an answer" {
  false_clues: List<Clue> = [
    :named(2, :puma),
    :wins(3, 4),
    :victory(3, 5),
    :victory(0, 3),
    :draw(0, 1),
    :charted(:puma, :volcano),
  ]

  for clue in false_clues { expect not small_answer().fits(Ring(1), [:wins(3, 3), clue]) }
}

test "wrestlers who aren't neighbors have no bout" {
  expect not small_answer().fits(Ring(1), [:draw(1, 6)])
}
