import ./samples { small_answer, small_ring }

test "a known bout between two named wrestlers gives an entry of the chart" {
  notes = deduce(small_ring, [:named(0, :condor), :named(1, :puma), :victory(0, 1)])
  expect notes.surely_beats(:condor, :puma)
  expect notes.is_open(:beats(:condor, :twister))
}

test "a draw passes a move on, and a victory narrows one down" {
  notes =
    deduce(small_ring, [:named(0, :condor), :draw(0, 3), :victory(3, 6), :charted(:puma, :condor)])
  expect notes.move_of(3) == :condor
  expect notes.moves[6].list() == [:lightning, :twister, :volcano]
}

test "a move that beats two loses to the other two" {
  notes = deduce(small_ring, chart_rules + [:charted(:puma, :condor), :charted(:puma, :volcano)])
  expect notes.surely_beats(:lightning, :puma) and notes.surely_beats(:twister, :puma)
}

test "matching neighbors are beaten together or not at all" {
  // Her neighbors are two Pumas and a Twister, so her one win is against the Twister.
  notes = deduce(small_ring, [
    :named(0, :condor), :named(1, :puma), :named(2, :puma), :named(3, :twister), :wins(0, 1),
  ])

  expect notes.surely_beats(:condor, :twister) and notes.surely_beats(:puma, :condor)
}

fn notes_of(answer: Answer) -> Notes {
  var notes = Notes.blank(small_ring)
  for wrestler, move in answer.moves { notes.settle(:uses(wrestler, move)) }
  for guess in chart_guesses {
    if guess.is_true_of(answer) { notes.settle(guess) }
  }

  notes
}

test "once the notes are complete, a clue could hold only if it's true" (moves: [Move; 7]) {
  answer = Answer { ..small_answer(), moves }
  notes = notes_of(answer)
  var clues = small_ring.bouts().flat_map(bout => [
    Clue.victory(bout.first, bout.second),
    Clue.victory(bout.second, bout.first),
    Clue.draw(bout.first, bout.second),
  ])

  for wrestler in small_ring.wrestlers() {
    for count in 0..=6 { clues.push(:wins(wrestler, count)) }
  }

  for clue in clues {
    expect could_hold(notes, small_ring, clue) == clue.is_true_of(small_ring, answer)
  }
}
