import ./chart { pairings }
import ./deduce { chart_rules, could_hold }
import ./ring { Ring }
import ./samples { small_answer, small_puzzle }

fn Game.fill_chart(edit self) {
  for a in Move.all {
    for b in small_answer().chart.victims_of(a).list() { @write_entry(a, b, a) }
  }
}

test "a game begins with just what's given" {
  notes = Game(small_puzzle()).notes
  expect notes.moves.map(moves => moves.size()) == [1, 1, 1, 5, 1, 5, 5]
  expect notes.winner_of(:puma, :volcano) == :volcano
  expect notes.victims.sum(victims => victims.size()) == 19
}

test "it's solved only once both the ring and the chart are right" {
  var game = Game(small_puzzle())
  for wrestler, move in small_answer().moves { game.choose(wrestler, move) }
  expect not game.is_solved()
  game.fill_chart()
  expect game.is_solved()
  game.choose(6, :volcano)
  expect not game.is_solved()
}

test "a full ring that's wrong always shows a broken clue" (moves: [Move; 3], flip: (Move, Move)) {
  var game = Game(small_puzzle())
  for i, wrestler in [3, 5, 6] { game.choose(wrestler, moves[i]) }
  game.fill_chart()
  game.write_entry(flip.0, flip.1, flip.0)
  expect game.broken_clues().is_empty() == game.is_solved()
}

test "choosing or crossing out a second time takes it back" {
  var game = Game(small_puzzle())
  game.choose(3, :puma)
  expect game.notes.move_of(3) == :puma
  game.choose(3, :puma)
  game.cross_out(5, :puma)
  expect game.notes.moves[5] == all_moves.minus(:puma)
  game.cross_out(5, :puma)
  expect game == Game(small_puzzle())
}

test "an entry of the chart goes one way, then the other, and then blank" {
  var game = Game(small_puzzle())
  for expected in [some(Move.condor), some(Move.puma), none] {
    game.cycle_entry(:condor, :puma)
    expect game.notes.winner_of(:puma, :condor) == expected
  }
}

test "a third victim breaks the chart's rule" {
  var game = Game(small_puzzle())
  game.cycle_entry(:volcano, :condor)
  expect not game.broken_clues().has(:two_each(:volcano))
  game.cycle_entry(:volcano, :lightning)
  expect game.broken_clues().has(:two_each(:volcano))
}

test "a tally counts given results and those that follow from the notes" {
  var game = Game(small_puzzle())
  expect game.tally(0) == Tally { won: 1, lost: 1, drawn: 1, open: 0 }
  game.choose(3, :condor)
  game.cycle_entry(:condor, :puma)
  expect game.tally(3) == Tally { won: 1, lost: 0, drawn: 1, open: 4 }
}

test "saved notes are taken up only if they belong to the puzzle" {
  var played = Game(small_puzzle()), game = Game(small_puzzle())
  played.choose(3, :puma)
  game.resume(Notes.blank(Ring(1)))
  game.resume(Notes.blank(Ring(2)))
  expect game == Game(small_puzzle())
  game.resume(played.notes)
  expect game == played
}

test "of all 1,024 ways to fill in a chart, only the 24 fair ones break none of its rules" {
  var fair = 0
  for arrows in 0..1024 {
    var notes = Notes.blank(Ring(1))
    for i, pairing in pairings {
      (a, b) = (pairing.first, pairing.second)
      notes.settle(if (arrows >> i) % 2 == 0 { :beats(a, b) } else { :beats(b, a) })
    }

    for move in Move.all {
      expect could_hold(notes, Ring(1), :two_each(move)) == (notes.sure_victims(move).size == 2)
    }

    if chart_rules.all(rule => could_hold(notes, Ring(1), rule)) { fair += 1 }
  }

  expect fair == 24
}
