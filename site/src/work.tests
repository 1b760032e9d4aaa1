import ./moves { Move, all_moves, only }
import ./samples { small_answer, small_puzzle }

fn Work.change(edit self, press: fn(edit Game)) {
  var written = copy @game
  press(edit written)
  @write(written)
}

// Wrestler 3 has a firm cross, wrestler 5 has a firm move, and two entries are firm, one each way.
fn begun() -> Work {
  var game = Game(small_puzzle())
  game.cross_out(3, :puma)
  game.choose(5, :volcano)
  game.write_entry(:condor, :puma, :condor)
  game.write_entry(:condor, :twister, :twister)
  var work = Work(game)
  work.start_trial()
  work
}

test "a firm move, arrow or cross can't be changed" {
  var work = begun()
  move = each(Move.all)
  work.change(it => it.choose(5, move))
  work.change(it => it.cross_out(5, move))
  work.change(it => it.erase(5))
  work.change(it => it.cycle_entry(:condor, :puma))
  work.change(it => it.cycle_entry(:condor, :twister))
  work.change(it => it.choose(3, :puma))
  work.change(it => it.cross_out(3, :puma))
  expect work == begun()
}

test "erasing, or taking a move back, returns a wrestler to her firm marks" {
  var work = begun()
  work.change(it => it.choose(3, :twister))
  expect work.game.notes.moves[3] == only(:twister)
  if each(true, false) {
    work.change(it => it.erase(3))
  } else {
    work.change(it => it.choose(3, :twister))
  }

  expect work.game.notes.moves[3] == all_moves.minus(:puma) and work.is_in_trial()
}

test "Keep makes all that's written firm, and Drop gives back the firm sheet" {
  var kept = begun()
  kept.change(it => it.choose(6, :twister))
  kept.start_trial()
  var dropped = copy kept
  kept.keep_trial()
  dropped.drop_trial()
  expect not kept.is_in_trial() and kept.firm().notes.move_of(6) == :twister
  expect not dropped.is_in_trial() and dropped.game == begun().game
}

test "a trial that solves the ring is kept at once, and no other can be started" {
  var work = begun()
  for wrestler, move in small_answer().moves { work.change(it => it.choose(wrestler, move)) }
  for a in Move.all {
    for b in small_answer().chart.victims_of(a).list() {
      work.change(it => it.write_entry(a, b, a))
    }
  }

  expect work.game.is_solved() and not work.is_in_trial()
  work.start_trial()
  expect not work.is_in_trial()
}
