import ./samples { small_answer }

test "notes admit an answer until something true of it is ruled out" {
  var notes = Notes.blank(Ring(1))
  notes.rule_out(:uses(0, :puma))
  notes.settle(:beats(:condor, :puma))
  expect notes.admit(small_answer())

  var wrong_move = copy notes, wrong_chart = copy notes
  wrong_move.settle(:uses(0, :twister))
  wrong_chart.settle(:beats(:condor, :volcano))
  expect not wrong_move.admit(small_answer()) and not wrong_chart.admit(small_answer())
}

test "a bout's outcome needs both moves, and the chart's entry unless they match" {
  var notes = Notes.blank(Ring(1))
  notes.settle(:uses(0, :condor))
  expect notes.outcome(0, 3) is none
  notes.settle(:uses(3, :condor))
  notes.settle(:uses(1, :puma))
  expect notes.outcome(0, 3) == :draw and notes.outcome(0, 1) is none
  notes.settle(:beats(:condor, :puma))
  expect notes.outcome(0, 1) == :win and notes.outcome(1, 0) == :loss
}

test "ruling out four moves settles the fifth" {
  var notes = Notes.blank(Ring(1))
  for move in all_moves.minus(:twister).list() { notes.rule_out(:uses(2, move)) }
  expect notes.move_of(2) == :twister and not notes.is_open(:uses(2, :twister))
}
