import random
import ./levels { Billing, Level }
import ./samples { small_puzzle, write_at_random }
import ./setter { set_puzzle }

test "hints alone solve a puzzle, and at the easier levels each one fills in a blank" {
  level = each(Level.all)
  var game = Game(set_puzzle(Billing { level, number: each(1..=4) }))
  while next_hint(game) is some(hint) {
    :step(step) = hint else panic("a hint led to a mistake")
    expect level.needs_pencil or step.survivors(game).size == 1
    before = copy game
    follow(edit game, hint)
    expect game != before
  }

  expect game.is_solved()
}

test "the first hint is the plainest" {
  :step(step) = next_hint(Game(small_puzzle())) else panic("there's no step")
  expect step.subject == :entry(Pairing { first: :condor, second: :puma })
  expect step.reasons == [Reason { clue: :victory(0, 1), guess: :beats(:puma, :condor) }]
}

test "a wrong move, a wrong cross and a wrong entry are each pointed out" {
  var wrong_move = Game(small_puzzle())
  var wrong_cross = copy wrong_move
  var wrong_entry = copy wrong_move
  wrong_move.choose(5, :puma)
  wrong_cross.cross_out(6, :puma)
  wrong_entry.cycle_entry(:condor, :twister)
  expect next_hint(wrong_move) == :mistake(:wrestler(5))
  expect next_hint(wrong_cross) == :mistake(:wrestler(6))
  expect next_hint(wrong_entry) == :mistake(:entry(Pairing { first: :condor, second: :twister }))
}

type Seat = Int where 0 <= it < 7
type Scribble = choose(Seat, Move) | cross_out(Seat, Move) | cycle(Move, Move)

test "hints lead to the answer from anything that a player has written" (
  scribbles: List<Scribble>,
) {
  var game = Game(small_puzzle())
  for scribble in scribbles {
    match scribble {
      :choose(wrestler, move) => game.choose(wrestler, move)
      :cross_out(wrestler, move) => game.cross_out(wrestler, move)
      :cycle(a, b) => game.cycle_entry(a, b)
    }
  }

  for _ in 0..60 { follow(edit game, next_hint(game) else break) }
  expect game.is_solved()
}

test "the easier levels open with a bout between two named wrestlers" {
  billing = Billing { level: each(Level.warm_up, Level.undercard), number: each(1..=4) }
  game = Game(set_puzzle(billing))
  :step(step) = next_hint(game) else panic("there's no step")
  expect step.effort(game) == 1
}

test "a wrestler or an entry is one mistake at most, and a blank or a right mark is none" {
  var game = Game(small_puzzle())
  expect count_mistakes(game) == 0
  game.choose(3, :condor)
  game.cross_out(6, :twister)
  game.write_entry(:condor, :puma, :condor)
  expect count_mistakes(game) == 0
  game.choose(5, :puma)
  expect count_mistakes(game) == 1
  for move in [Move.puma, Move.volcano] { game.cross_out(6, move) }
  expect count_mistakes(game) == 2
  game.write_entry(:condor, :puma, :puma)
  game.write_entry(:condor, :twister, :condor)
  expect count_mistakes(game) == 4
}

test "on any sheet, the count is of the lost moves and the arrows that point the wrong way" {
  set_time_limit(120s)
  fresh = Game(set_puzzle(Billing { level: each(Level.all), number: 1 }))
  answer = fresh.puzzle.answer
  var rng = random.new(1)
  for _ in 0..200 {
    var game = copy fresh, mistakes = 0
    write_at_random(edit game, edit rng)
    for wrestler, move in answer.moves {
      if not game.notes.moves[wrestler].list().has(move) { mistakes += 1 }
    }

    for move in Move.all {
      mistakes += game.notes.sure_victims(move).count(victim => answer.chart.beats(victim, move))
    }

    expect count_mistakes(game) == mistakes
  }
}
