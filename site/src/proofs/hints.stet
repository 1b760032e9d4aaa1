part of hints

spec fn has_no_step(game: Game, subject: Subject) -> Bool {
  every guess in subject.guesses() { is_unrefuted(game, guess) }
}

spec fn is_unrefuted(game: Game, guess: Guess) -> Bool {
  guess.suits(game.puzzle.ring)
    and every clue in game.puzzle.clues { not refutes(game.notes, game.puzzle.ring, clue, guess) }
}

spec fn is_written_in(game: Game, before: Game, reasons: [Reason]) -> Bool {
  game.notes.admit(game.puzzle.answer) and every guess: Guess {
    if guess.suits(game.puzzle.ring) and guess.suits(before.puzzle.ring) {
      game.notes.allow(guess)
        == (before.notes.allow(guess) and not reasons.any(reason => reason.guess == guess))
    }
  }
}

proof fn no_mistake_is_left_out(game: Game, subjects: [Subject]) {
  require are_all_subjects(game.puzzle.ring, subjects)
  require every subject in subjects { not is_wrong(game, subject) }
  claim game.notes.admit(game.puzzle.answer)

  prove every wrestler in 0..game.notes.moves.size { not is_wrong(game, :wrestler(wrestler)) }
  prove every a: Move {
    every b: Move {
      if Int(a) < Int(b) { not is_wrong(game, :entry(Pairing { first: a, second: b })) }
    }
  }

  prove every a: Move {
    every b: Move {
      if game.puzzle.answer.chart.beats(a, b) { game.notes.may_beat(a, b) }
    }
  }
}

proof fn mistakes_add_up(game: Game, wrestlers: [Wrestler]) {
  require every her in wrestlers { her < game.notes.moves.size }

  spec entries = pairings.map(pairing => Subject.entry(pairing))
  spec others = wrestlers.map(wrestler => Subject.wrestler(wrestler))
  claim (entries + others).count(subject => is_wrong(game, subject))
    == wrestlers.count(her => not game.notes.moves[her].has(game.puzzle.answer.moves[her]))
      + pairings.count(pairing => points_the_wrong_way(game, pairing))

  prove every pairing: Pairing {
    is_wrong(game, :entry(pairing)) == points_the_wrong_way(game, pairing)
  }

  prove entries.count(subject => is_wrong(game, subject))
    == pairings.count(pairing => points_the_wrong_way(game, pairing))
  prove others.count(subject => is_wrong(game, subject))
    == wrestlers.count(her => not game.notes.moves[her].has(game.puzzle.answer.moves[her]))
}

proof fn only_the_end_has_no_step(game: Game, subjects: [Subject]) {
  require are_all_subjects(game.puzzle.ring, subjects) and game.notes.admit(game.puzzle.answer)
  require every subject in subjects { has_no_step(game, subject) }
  claim game.is_solved()

  prove every guess: Guess {
    if guess.suits(game.puzzle.ring) { is_unrefuted(game, guess) }
  } by {
    match guess {
      :uses(wrestler, move) => prove move_guesses(wrestler)[Int(move)] == guess
      :beats(a, b) => if Int(a) < Int(b) {
        prove has_no_step(game, :entry(Pairing { first: a, second: b }))
      } else if a != b {
        prove has_no_step(game, :entry(Pairing { first: b, second: a }))
      } else {
        prove not game.notes.may_beat(a, a)
      }
    }
  }

  // A Puzzle promises that true notes are only stuck once they're complete.
  prove are_stuck(game.notes, game.puzzle.ring, game.puzzle.clues)
}

proof fn nothing_is_open_at_the_end(game: Game) {
  claim every guess: Guess {
    if game.is_solved() and guess.suits(game.puzzle.ring) { not game.notes.is_open(guess) }
  }

  if game.is_solved() { complete_notes_are_exact(game.notes, game.puzzle.answer) }
}

// Only the prover uses this. From any notes at all, taking hint after hint ends in the answer. Each
// one undoes a mistake, or else makes none and leaves less in doubt.
pub fn solved_by_hints(take game: Game) -> Game {
  claim terminates
  claim result.puzzle == old game.puzzle and result.is_solved()

  spec puzzle = game.puzzle
  spec guesses = all_guesses(puzzle.ring)
  while next_hint(game) is some(hint) {
    decreases (
      guesses.count(guess => is_lost(game, guess)),
      guesses.count(guess => is_left(game, guess)),
    )

    spec before = game
    follow(edit game, hint)
    proof a_hint_gains_ground(before, game, hint, guesses)
  }

  game
}

spec fn all_guesses(ring: Ring) -> [Guess] {
  claim are_all_guesses(ring, result)

  entries = range_list(0, 25).map(i => Guess.beats(Move.all[i / 5], Move.all[i % 5]))
  moves = range_list(0, 5 * ring.size()).map(i => Guess.uses(i / 5, Move.all[i % 5]))
  prove every guess: Guess {
    match guess {
      :beats(a, b) => entries[5 * Int(a) + Int(b)] == guess
      :uses(wrestler, move) => wrestler >= ring.size() or moves[5 * wrestler + Int(move)] == guess
    }
  }

  entries + moves
}

spec fn are_all_guesses(ring: Ring, guesses: [Guess]) -> Bool {
  every guess: Guess { guesses.has(guess) == guess.suits(ring) }
}

spec fn is_left(game: Game, guess: Guess) -> Bool {
  guess.suits(game.puzzle.ring) and game.notes.allow(guess)
}

spec fn is_lost(game: Game, guess: Guess) -> Bool {
  guess.is_true_of(game.puzzle.answer) and not is_left(game, guess)
}

proof fn fewer(guesses: [Guess], now: fn(Guess) -> Bool, before: fn(Guess) -> Bool) {
  require every guess in guesses {
    if now(guess) { before(guess) }
  }

  claim guesses.count(now) <= guesses.count(before)
  claim if any guess in guesses { before(guess) and not now(guess) } {
    guesses.count(now) < guesses.count(before)
  }

  if guesses.size > 0 { fewer(guesses[..guesses.size - 1], now, before) }
}

proof fn a_hint_gains_ground(before: Game, game: Game, hint: Hint, guesses: [Guess]) {
  require hint.is_right_for(before)
    and has_followed(game, before, hint)
    and are_all_guesses(game.puzzle.ring, guesses)
  claim guesses.count(guess => is_lost(game, guess))
    <= guesses.count(guess => is_lost(before, guess))
  claim if hint is :mistake(_) {
    guesses.count(guess => is_lost(game, guess)) < guesses.count(guess => is_lost(before, guess))
  } else {
    guesses.count(guess => is_left(game, guess)) < guesses.count(guess => is_left(before, guess))
  }

  fewer(guesses, guess => is_lost(game, guess), guess => is_lost(before, guess))
  match hint {
    :mistake(subject) => {
      spec truth = match subject {
        :wrestler(wrestler) => Guess.uses(wrestler, game.puzzle.answer.moves[wrestler])
        :entry(Pairing { first, second }) => if game.puzzle.answer.chart.beats(first, second) {
          Guess.beats(first, second)
        } else {
          Guess.beats(second, first)
        }
      }

      prove subject.guesses().has(truth)
      prove guesses.has(truth) and is_lost(before, truth) and not is_lost(game, truth)
    }
    :step(step) => {
      spec gone = step.reasons[0].guess
      prove guesses.has(gone) and is_left(before, gone) and not is_left(game, gone)
      fewer(guesses, guess => is_left(game, guess), guess => is_left(before, guess))
    }
  }
}
