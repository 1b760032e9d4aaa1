import random { Rng }
import ./chart { pairings }
import ./hints { Reason, follow, next_hint }
import ./levels { Billing, Level, MatchNumber }
import ./samples { small_puzzle }
import ./setter { set_puzzle }

test "a number is explained by how far short it would fall, or how far over" {
  var game = Game(small_puzzle())
  game.choose(3, :condor)
  game.cycle_entry(:puma, :twister)

  // Elena is a Twister, whose neighbors are two Condors and Silvia.
  expect argument(game, :wins(2, 3), [:uses(5, :puma), :uses(5, :twister)])
    == "Elena’s hat says 3. If Silvia used Puma or Twister, Elena would win at most 2."
  expect argument(game, :wins(2, 1), [:beats(:twister, :condor)])
    == "Elena’s hat says 1. If Twister beat Condor, Elena would win at least 2."
  game.choose(5, :twister)
  expect trouble(game.notes, game.puzzle.ring, 2, 1)
    == "couldn’t win exactly 1, whichever two moves she beats"
}

test "every hint on the way to an answer can be put into words" {
  var game = Game(set_puzzle(Billing { level: each(Level.all), number: each(1..=3) }))
  while next_hint(game) is some(hint) {
    :step(step) = hint else panic("a hint led to a mistake")
    expect explanation(game, step).size == step.clues().size + 1
    follow(edit game, hint)
  }
}

test "the chart's rule is explained from whichever side is full" {
  var game = Game(small_puzzle())
  game.cycle_entry(:condor, :puma)
  game.cycle_entry(:volcano, :condor)
  expect argument(game, :two_each(:puma), [:beats(:twister, :puma)])
    == "Puma already loses to two moves, so it beats the others."
  expect argument(game, :two_each(:volcano), [:beats(:volcano, :twister)])
    == "Volcano already beats two moves, so it loses to the others."
}

// Crosses out moves and sets arrows at random, rightly and wrongly.
fn scribble(edit game: Game, edit rng: Rng) {
  for wrestler in game.puzzle.ring.wrestlers() {
    for _ in 0..rng.below(4) { game.cross_out(wrestler, Move.all[rng.below(5)]) }
  }

  for pairing in pairings {
    for _ in 0..rng.below(3) { game.cycle_entry(pairing.first, pairing.second) }
  }
}

test "from a scribbled sheet, each hint names its subject, and concludes with the truth" {
  set_time_limit(120s)
  number: MatchNumber = each(1..=5)
  var game = Game(set_puzzle(Billing { level: each(Level.all), number }))
  var rng = random.new(number)
  scribble(edit game, edit rng)
  answer = copy game.puzzle.answer
  while next_hint(game) is some(hint) {
    (name, truth) = match hint.subject() {
      :wrestler(wrestler) => (name_of(wrestler), "{answer.moves[wrestler].title}")
      :entry(pairing) => {
        (a, b) = (pairing.first, pairing.second)
        (winner, loser) = if answer.chart.beats(a, b) { (a, b) } else { (b, a) }
        ("{a.title} and {b.title}", "So {winner.title} beats {loser.title}.")
      }
    }

    expect nudge(game, hint).contains(name)
    if hint is :step(step) {
      expect explanation(game, step).last()?.contains(truth) == true
    }

    follow(edit game, hint)
  }

  expect game.is_solved()
}

test "each clue is given with just the guesses that it rules out" {
  game = Game(small_puzzle())

  // Only the wording is tried here, so these reasons are made up.
  reasons = [
    Reason { clue: :victory(3, 6), guess: :uses(3, :puma) },
    Reason { clue: :draw(0, 3), guess: :uses(3, :lightning) },
    Reason { clue: :victory(3, 6), guess: :uses(3, :volcano) },
  ]

  step = Step { subject: :wrestler(3), reasons }
  expect nudge(game, :step(step)) == "Wara’s move can be narrowed down by what’s marked in pink."
  expect explanation(game, step) == [
    "Wara beats Nina, which couldn’t happen if Wara used Puma or Volcano.",
    "Rosa draws with Wara, so they use the same move.",
    "So Wara uses Condor or Twister.",
  ]
}
