// Compares the red marks with a slow, plain reading of their rules, under any chart, fair or not.
import random
import ./clues { Clue }
import ./game { Game }
import ./levels { Billing, Level }
import ./moves { Move }
import ./notes { Notes }
import ./ring { Wrestler }
import ./samples { write_at_random }
import ./setter { set_puzzle }

fn has_red_row(notes: Notes, move: Move) -> Bool {
  Move.all.count(other => notes.winner_of(move, other) == move) > 2
    or Move.all.count(other => notes.winner_of(move, other) == other) > 2
}

// The moves that this one beats, for each way to fill in its blank entries.
fn ways_to_finish_row(notes: Notes, move: Move) -> List<List<Move>> {
  var ways: List<List<Move>> = [[]]
  for other in Move.all.filter(other => other != move) {
    winning = ways.map(way => way + [other])
    match notes.winner_of(move, other) {
      none => ways += winning
      some(winner) => if winner == move { ways = winning }
    }
  }

  ways
}

// Each number of these rivals who could turn out to use one of the beaten moves.
fn possible_wins(notes: Notes, rivals: [Wrestler], beaten: [Move]) -> Set<Int> {
  var totals = Set.of([0])
  for rival in rivals {
    var next = Set<Int>()
    for total in totals {
      for move in notes.moves[rival].list() {
        next.add(total + if beaten.has(move) { 1 } else { 0 })
      }
    }

    totals = next
  }

  totals
}

fn should_be_red(game: Game, clue: Clue) -> Bool {
  notes = game.notes
  match clue {
    :named(_, _) | :charted(_, _) => false
    :two_each(move) => has_red_row(notes, move)
    :draw(a, b) => not notes.moves[a].list().any(move => notes.moves[b].has(move))
    :victory(winner, loser) => notes.moves[winner].list().all(hers => {
      notes.moves[loser].list()
        .all(theirs => hers == theirs or notes.winner_of(hers, theirs) == theirs)
    })
    :wins(wrestler, count) => not notes.moves[wrestler].list().any(move => {
      ways_to_finish_row(notes, move).any(beaten => {
        (beaten.size == 2 or has_red_row(notes, move))
          and possible_wins(notes, game.puzzle.ring.neighbors[wrestler], beaten).has(count)
      })
    })
  }
}

test "on any sheet, just the rows, hats and results that can't be met are red" {
  set_time_limit(120s)
  billing = Billing { level: each(Level.all), number: each(1, 2) }
  fresh = Game(set_puzzle(billing))
  var rng = random.new(billing.number), unfair = 0
  for _ in 0..200 {
    var game = copy fresh
    write_at_random(edit game, edit rng)
    expect game.broken_clues() == game.puzzle.clues.filter(clue => should_be_red(game, clue))
    if Move.all.any(move => has_red_row(game.notes, move)) { unfair += 1 }
  }

  // Both kinds of chart have been well tried.
  expect 40 <= unfair <= 160
}
