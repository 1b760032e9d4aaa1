part of game

// The player has only the page to go by: the skirts and the chart, the numbers on the hats, and the
// marks on the bouts. Whatever they've written, no other answer agrees with all of those.
pub proof fn what_is_shown_has_one_answer(game: Game, other: Answer) {
  require game.notes.admit(other)
  require every wrestler in game.puzzle.ring.wrestlers() {
    if game.puzzle.wins_shown(wrestler) is some(count) {
      count == other.wins(game.puzzle.ring, wrestler)
    }
  }

  require every bout in game.puzzle.ring.bouts() {
    if game.puzzle.result_shown(bout.first, bout.second) is some(outcome) {
      outcome == other.outcome(bout.first, bout.second)
    }
  }

  claim other == game.puzzle.answer

  spec puzzle = game.puzzle
  prove every clue in puzzle.clues { clue.is_true_of(puzzle.ring, other) } by {
    prove clue.suits(puzzle.ring) and clue.is_true_of(puzzle.ring, puzzle.answer)
    match clue {
      :victory(a, b) | :draw(a, b) => {
        neighbors_have_a_bout(puzzle.ring, a, b)
        prove puzzle.result_shown(min(a, b), max(a, b)) is not none
        prove other.outcome(min(a, b), max(a, b)) == puzzle.answer.outcome(min(a, b), max(a, b))
        prove other.outcome(a, b) == puzzle.answer.outcome(a, b)
      }
      :wins(wrestler, count) => {
        prove puzzle.ring.wrestlers()[wrestler] == wrestler
        prove puzzle.wins_shown(wrestler) == count
        prove other.wins(puzzle.ring, wrestler) == count
      }
      :named(wrestler, move) => {
        prove puzzle.is_named(wrestler)
        prove is_legal_move(puzzle, game.notes, wrestler)
        prove other.moves[wrestler] == move
      }
      :charted(a, b) => {
        prove is_legal_entry(puzzle, game.notes, b, a)
        prove not game.notes.may_beat(b, a)
        prove other.chart.beats(a, b)
      }
      :two_each(_) => {}
    }
  }

  prove other.fits(puzzle.ring, puzzle.clues)
}

// Once every wrestler has a move and every entry an arrow, the player is never left with a wrong
// sheet and nothing red, whether or not its chart is fair.
pub proof fn a_full_sheet_is_solved_or_shows_red(game: Game) {
  require every moves in game.notes.moves { moves.size() == 1 }
  require every a: Move {
    every b: Move { a == b or game.notes.winner_of(a, b) is not none }
  }

  claim game.is_solved() == game.broken_clues().is_empty()

  spec notes = game.notes
  if game.broken_clues().is_empty() {
    prove every move: Move { notes.victims[Int(move)].size() == 2 } by {
      prove game.puzzle.clues.has(:two_each(move))
      full_row_has_two(notes, game.puzzle.ring, move)
    }

    prove notes.are_complete()
    prove Chart.of(notes.victims) is not none
    if Chart.of(notes.victims) is some(chart) {
      spec answer = Answer { chart, moves: notes.moves.map(moves => moves.single() else :condor) }
      prove notes.admit(answer)
      prove answer.fits(game.puzzle.ring, game.puzzle.clues)
    }
  }
}
