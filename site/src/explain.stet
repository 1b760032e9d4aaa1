// Puts a hint into words.
import ./clues { Clue }
import ./deduce { could_beat_just, win_bounds }
import ./game { Game }
import ./hints { Hint, Step }
import ./moves { Move, sets_of_two }
import ./notes { Guess, Notes }
import ./ring { Ring, Wrestler }
import ./subjects { Subject }
import ./words { name_of, titles }

// Says where to look, without giving anything away.
pub fn nudge(game: Game, hint: Hint) -> Text {
  match hint {
    :mistake(:wrestler(wrestler)) if game.notes.move_of(wrestler) is none =>
      "{name_of(wrestler)}’s real move has been crossed out."
    :mistake(subject) => "{topic(subject)} isn’t right."
    :step(step) if step.survivors(game).size == 1 =>
      "{topic(step.subject)} follows from what’s marked in pink."
    :step(step) => "{topic(step.subject)} can be narrowed down by what’s marked in pink."
  }
}

fn topic(subject: Subject) -> Text {
  match subject {
    :wrestler(wrestler) => "{name_of(wrestler)}’s move"
    :entry(pairing) => "The arrow between {pairing.first.title} and {pairing.second.title}"
  }
}

// A line for each clue that the step uses, and then its conclusion.
pub fn explanation(game: Game, step: Step) -> List<Text> {
  step.clues().map(clue => argument(game, clue, step.refuted_by(clue)))
    + [conclusion(step.survivors(game))]
}

fn argument(game: Game, clue: Clue, refuted: [Guess]) -> Text {
  match clue {
    :victory(winner, loser) => victory_argument(game, winner, loser, refuted)
    :draw(first, second) =>
      "{name_of(first)} draws with {name_of(second)}, so they use the same move."
    :wins(wrestler, count) => counting_argument(game, wrestler, count, refuted)
    :two_each(move) => if game.notes.sure_victims(move).size >= 2 {
      "{move.title} already beats two moves, so it loses to the others."
    } else {
      "{move.title} already loses to two moves, so it beats the others."
    }
    :named(_, _) | :charted(_, _) => panic("what's given is in the notes from the start")
  }
}

fn victory_argument(game: Game, winner: Wrestler, loser: Wrestler, refuted: [Guess]) -> Text {
  fact = "{name_of(winner)} beats {name_of(loser)}"
  if (game.notes.move_of(winner), game.notes.move_of(loser)) is (some(winning), some(losing)) {
    return "{fact}, and that’s {winning.title} against {losing.title}."
  }

  "{fact}, which couldn’t happen if {if_clause(refuted)}."
}

// Guesses that would go wrong in the same way share a sentence.
fn counting_argument(game: Game, wrestler: Wrestler, count: Int, refuted: [Guess]) -> Text {
  var by_trouble = Map<Text, List<Guess>>()
  for guess in refuted {
    supposed = game.notes.supposing(guess)
    by_trouble.get_or_insert(trouble(supposed, game.puzzle.ring, wrestler, count), []).push(guess)
  }

  var text = "{name_of(wrestler)}’s hat says {count}."
  for what_happens, guesses in by_trouble {
    text += " If {if_clause(guesses)}, {name_of(wrestler)} {what_happens}."
  }

  text
}

// Why these notes can't give the wrestler her number.
fn trouble(notes: Notes, ring: Ring, wrestler: Wrestler, count: Int) -> Text {
  bounds = notes.moves[wrestler].list().flat_map(move => {
    possible = sets_of_two.filter(victims => could_beat_just(notes, move, victims))
    possible.map(victims => win_bounds(notes, ring.neighbors[wrestler], victims))
  })

  if bounds.map(bound => bound.0).min() is some(fewest) and fewest > count {
    return "would win at least {fewest}"
  }

  if bounds.map(bound => bound.1).max() is some(most) and most < count {
    return if most == 0 { "would win none" } else { "would win at most {most}" }
  }

  "couldn’t win exactly {count}, whichever two moves she beats"
}

fn moves_in(guesses: [Guess]) -> List<Move> {
  guesses.filter_map(guess => if guess is :uses(_, move) { some(move) } else { none })
}

// What follows "if" in a reason, as in "Rosa used Puma or Twister". The guesses are all about one
// subject.
fn if_clause(guesses: [Guess]) -> Text {
  match guesses[0] {
    :uses(wrestler, _) => "{name_of(wrestler)} used {titles(moves_in(guesses), "or")}"
    :beats(winner, loser) => "{winner.title} beat {loser.title}"
  }
}

fn conclusion(survivors: [Guess]) -> Text {
  match survivors[0] {
    :uses(wrestler, _) => "So {name_of(wrestler)} uses {titles(moves_in(survivors), "or")}."
    :beats(winner, loser) => "So {winner.title} beats {loser.title}."
  }
}
