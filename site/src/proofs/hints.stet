part of hints

proof fn no_mistake_is_left_out(game: Game, subjects: [Subject]) {
  require are_all_subjects(game.puzzle.ring, subjects)
  require every subject in subjects { not is_wrong(game, subject) }
  claim game.notes.admit(game.puzzle.answer)

  prove every wrestler in 0..game.notes.moves.size { not is_wrong(game, :wrestler(wrestler)) }
  prove every a: Move {
    every b: Move {
      if Int(a) < Int(b) { not is_wrong(game, :entry(Pairing { first: a, second: b })) }
    }
  }

  prove every a: Move {
    every b: Move {
      if game.puzzle.answer.chart.beats(a, b) { game.notes.may_beat(a, b) }
    }
  }
}

proof fn only_the_end_has_no_step(game: Game, subjects: [Subject]) {
  require are_all_subjects(game.puzzle.ring, subjects) and game.notes.admit(game.puzzle.answer)
  require every subject in subjects { has_no_step(game, subject) }
  claim game.is_solved()

  prove every guess: Guess {
    if guess.suits(game.puzzle.ring) { is_unrefuted(game, guess) }
  } by {
    match guess {
      :uses(wrestler, move) => {
        prove has_no_step(game, :wrestler(wrestler))
        prove move_guesses(wrestler)[Int(move)] == guess
      }
      :beats(a, b) => if Int(a) < Int(b) {
        prove has_no_step(game, :entry(Pairing { first: a, second: b }))
      } else if a != b {
        prove has_no_step(game, :entry(Pairing { first: b, second: a }))
      } else {
        prove not game.notes.may_beat(a, a)
      }
    }
  }

  prove every move: Move { not game.notes.may_beat(move, move) }
  prove are_stuck(game.notes, game.puzzle.ring, game.puzzle.clues)
}

proof fn nothing_is_open_at_the_end(game: Game) {
  claim every guess: Guess {
    if game.is_solved() and guess.suits(game.puzzle.ring) { not game.notes.is_open(guess) }
  }

  if game.is_solved() { complete_notes_are_exact(game.notes, game.puzzle.answer) }
}
