part of hints

proof fn no_mistake_is_left_out(game: Game, subjects: [Subject]) {
  require are_all_subjects(game.puzzle.ring, subjects)
  require every subject in subjects { not is_wrong(game, subject) }
  claim game.notes.admit(game.puzzle.answer)

  prove every wrestler in 0..game.notes.moves.size { not is_wrong(game, :wrestler(wrestler)) }
  prove every a: Move {
    every b: Move {
      if Int(a) < Int(b) { not is_wrong(game, :entry(Pairing { first: a, second: b })) }
    }
  }

  prove every a: Move {
    every b: Move {
      if game.puzzle.answer.chart.beats(a, b) { game.notes.may_beat(a, b) }
    }
  }
}
