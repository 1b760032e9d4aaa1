part of work

proof fn nothing_differs(game: Game, firm: Game) {
  require game.puzzle == firm.puzzle
  require every subject: Subject { not differs(game, firm, subject) }
  claim game == firm

  prove every wrestler in 0..game.notes.moves.size {
    not differs(game, firm, :wrestler(wrestler))
      and game.notes.moves[wrestler] == firm.notes.moves[wrestler]
  }

  prove every a: Move {
    every b: Move { game.notes.may_beat(a, b) == firm.notes.may_beat(a, b) }
  } by {
    prove not differs(game, firm, :entry(Pairing { first: a, second: b }))
    prove not differs(game, firm, :entry(Pairing { first: b, second: a }))
  }

  prove every move: Move {
    game.notes.victims[Int(move)] == firm.notes.victims[Int(move)]
  } by {
    within_each_other(game.notes.victims[Int(move)], firm.notes.victims[Int(move)])
  }
}

proof fn solving_takes_a_true_firm_sheet(game: Game, firm: Game) {
  require game.notes.are_within(firm.notes)
  claim if game.is_solved() { firm.notes.admit(game.puzzle.answer) }
}

// Ruling out a guess that was wrong never puts a mistake on a firm sheet that had none.
pub proof fn ruling_out_a_wrong_guess_is_safe(
  game: Game,
  firm: Game,
  tried: Game,
  subject: Subject,
) {
  require tried.puzzle == firm.puzzle and is_ruled_out(game, firm, tried, subject)
  require firm.notes.admit(firm.puzzle.answer)
  require every guess in subject.guesses() {
    if guess.is_true_of(firm.puzzle.answer) { not tried.notes.allow(guess) }
  }

  claim game.notes.admit(firm.puzzle.answer)

  spec answer = firm.puzzle.answer
  prove every wrestler in 0..answer.moves.size {
    game.notes.allow(:uses(wrestler, answer.moves[wrestler]))
  }

  prove every a: Move {
    every b: Move {
      if answer.chart.beats(a, b) { game.notes.allow(:beats(a, b)) }
    }
  }
}
