// Reasoning as a person does it: suppose something, look at one clue, and rule the supposition out
// if that clue could no longer be true. There's no search, so what this solves takes no guessing.
import ./clues { Answer, Clue }
import ./filling { Filling, is_lopsided }
import ./moves { Move, MoveSet, fills, is_a_move_set, is_a_set_of_two, move_sets, sets_of_two }
import ./notes { Guess, Notes, complete_notes_are_exact }
import ./ring { Ring, Wrestler }

part proofs/deduce

// Whether `move` could beat just these moves, and so lose to the others.
pub fn could_beat_just(notes: Notes, move: Move, victims: MoveSet) -> Bool {
  claim every answer: Answer {
    if notes.admit(answer) and victims == answer.chart.victims_of(move) { result }
  }

  victims.is_within(notes.victims[Int(move)])
    and Move.all.all(other => other == move or victims.has(other) or notes.may_beat(other, move))
}

// The fewest and the most of these rivals that a move with these victims could beat.
pub fn win_bounds(notes: Notes, rivals: [Wrestler], victims: MoveSet) -> (Int, Int) {
  require every rival in rivals { rival < notes.moves.size }
  claim every answer: Answer {
    if notes.admit(answer) {
      result.0 <= rivals.count(rival => victims.has(answer.moves[rival])) <= result.1
    }
  }

  fewest = rivals.count(rival => notes.moves[rival].is_within(victims))
  most = rivals.count(rival => notes.moves[rival].overlaps(victims))
  (fewest, most)
}

// Whether `move` could beat `count` of these rivals, if it beats just these victims.
fn could_win_by(
  notes: Notes,
  rivals: [Wrestler],
  move: Move,
  victims: MoveSet,
  count: Int,
) -> Bool {
  require every rival in rivals { rival < notes.moves.size }
  claim every answer: Answer {
    if notes.admit(answer)
        and victims == answer.chart.victims_of(move)
        and count == rivals.count(rival => victims.has(answer.moves[rival])) {
      result
    }
  }

  if not could_beat_just(notes, move, victims) { return false }
  (fewest, most) = win_bounds(notes, rivals, victims)
  fewest <= count <= most
}

fn could_win(notes: Notes, ring: Ring, wrestler: Wrestler, count: Int) -> Bool {
  require notes.moves.size == ring.size() and wrestler < ring.size()
  claim every answer: Answer {
    if notes.admit(answer) and answer.wins(ring, wrestler) == count { result }
  }

  rivals = ring.neighbors[wrestler]
  prove every answer: Answer {
    if notes.admit(answer) and answer.wins(ring, wrestler) == count {
      sets_of_two.any(
        victims => could_win_by(notes, rivals, answer.moves[wrestler], victims, count)
      )
    }
  } by {
    spec victims = answer.chart.victims_of(answer.moves[wrestler])
    is_a_set_of_two(victims)
    prove count == rivals.count(rival => victims.has(answer.moves[rival]))
    prove could_win_by(notes, rivals, answer.moves[wrestler], victims, count)
  }

  Move.all.any(move => {
    notes.moves[wrestler].has(move)
      and sets_of_two.any(victims => could_win_by(notes, rivals, move, victims, count))
  })
}

fn could_beat(notes: Notes, winner: Wrestler, loser: Wrestler) -> Bool {
  require winner < notes.moves.size and loser < notes.moves.size
  claim every answer: Answer {
    if notes.admit(answer) and answer.outcome(winner, loser) == :win { result }
  }

  Move.all.any(move => {
    notes.moves[winner].has(move) and notes.victims[Int(move)].overlaps(notes.moves[loser])
  })
}

fn could_beat_two(notes: Notes, move: Move) -> Bool {
  claim every answer: Answer {
    if notes.admit(answer) { result }
  }

  prove every answer: Answer { sets_of_two.has(answer.chart.victims_of(move)) } by {
    is_a_set_of_two(answer.chart.victims_of(move))
  }

  sets_of_two.any(victims => could_beat_just(notes, move, victims))
}

// What deductions go by. If this is false, there's no way to finish the notes that makes the clue
// true.
pub fn could_hold(notes: Notes, ring: Ring, clue: Clue) -> Bool {
  require notes.moves.size == ring.size() and clue.suits(ring)
  claim every answer: Answer {
    if notes.admit(answer) and clue.is_true_of(ring, answer) { result }
  }

  match clue {
    :named(wrestler, move) => notes.moves[wrestler].has(move)
    :wins(wrestler, count) => could_win(notes, ring, wrestler, count)
    :victory(winner, loser) => could_beat(notes, winner, loser)
    :draw(first, second) => notes.moves[first].overlaps(notes.moves[second])
    :charted(winner, loser) => notes.may_beat(winner, loser)
    :two_each(move) => could_beat_two(notes, move)
  }
}

// What the red marks go by. It's `could_hold`, except that a move which can no longer beat just two
// isn't held to that rule on a hat, since its row is marked for that already. A deduction mustn't
// go by this, as it would miss what follows from a hat and that rule together.
pub fn avoids_red_mark(notes: Notes, ring: Ring, clue: Clue) -> Bool {
  require notes.moves.size == ring.size() and clue.suits(ring)

  if could_hold(notes, ring, clue) { return true }
  :wins(wrestler, count) = clue else return false
  Move.all.any(move => {
    notes.moves[wrestler].has(move)
      and not could_beat_two(notes, move)
      and move_sets.any(
        victims => could_win_by(notes, ring.neighbors[wrestler], move, victims, count)
      )
  })
}

pub fn refutes(notes: Notes, ring: Ring, clue: Clue, guess: Guess) -> Bool {
  require notes.moves.size == ring.size() and clue.suits(ring)
  claim every answer: Answer {
    if result and notes.admit(answer) and clue.is_true_of(ring, answer) {
      not guess.is_true_of(answer)
    }
  }

  notes.is_open(guess) and not could_hold(notes.supposing(guess), ring, clue)
}

// Whether the notes break no clue, and no clue rules out anything more.
pub spec fn are_stuck(notes: Notes, ring: Ring, clues: [Clue]) -> Bool {
  notes.moves.size == ring.size()
    and (every move: Move { not notes.may_beat(move, move) })
    and every clue in clues { is_spent(notes, ring, clue) }
}

pub spec fn is_spent(notes: Notes, ring: Ring, clue: Clue) -> Bool {
  notes.moves.size == ring.size()
    and clue.suits(ring)
    and could_hold(notes, ring, clue)
    and every guess: Guess {
      if guess.suits(ring) { not refutes(notes, ring, clue, guess) }
    }
}

// Rules out those of the guesses that the clue refutes, and says whether there were any.
fn apply(edit notes: Notes, ring: Ring, clue: Clue, guesses: [Guess]) -> Bool {
  require notes.moves.size == ring.size() and clue.suits(ring)
  claim notes.moves.size == ring.size()
  claim every answer: Answer {
    if (old notes).admit(answer) and clue.is_true_of(ring, answer) { notes.admit(answer) }
  }

  claim every stuck: Notes {
    if stuck.are_within(old notes) and is_spent(stuck, ring, clue) { stuck.are_within(notes) }
  }

  var has_changed = false
  for guess in guesses {
    if refutes(notes, ring, clue, guess) {
      prove every stuck: Notes {
        if stuck.are_within(notes) and is_spent(stuck, ring, clue) { not stuck.allow(guess) }
      } by {
        refuted_already(stuck, notes, ring, clue, guess)
      }

      notes.rule_out(guess)
      has_changed = true
    }
  }

  has_changed
}

pub const chart_guesses: List<Guess> = Move.all.flat_map(winner => {
  Move.all.filter(loser => loser != winner).map(loser => Guess.beats(winner, loser))
})

pub fn move_guesses(wrestler: Wrestler) -> List<Guess> {
  Move.all.map(move => Guess.uses(wrestler, move))
}

pub const chart_rules: List<Clue> = Move.all.map(move => Clue.two_each(move))

spec fn is_always_reached(notes: Notes, ring: Ring, clues: [Clue]) -> Bool {
  every stuck: Notes {
    if are_stuck(stuck, ring, clues) { stuck.are_within(notes) }
  }
}

// All that follows from the clues, taken one at a time.
pub fn deduce(ring: Ring, clues: [Clue]) -> Notes {
  require every clue in clues { clue.suits(ring) }
  claim every answer: Answer {
    if answer.fits(ring, clues) { result.admit(answer) }
  }

  // The order doesn't matter: whoever goes on until they're stuck gets at least this far.
  claim is_always_reached(result, ring, clues)

  var notes = Notes.blank(ring), has_changed = true
  while has_changed {
    // The prover can find these two invariants itself, but only by a long search.
    invariant is_always_reached(notes, ring, clues)

    has_changed = false
    for clue in clues {
      // As above.
      invariant is_always_reached(notes, ring, clues)

      guesses = clue.cast(ring).flat_map(move_guesses)
      if apply(edit notes, ring, clue, guesses) { has_changed = true }
      if apply(edit notes, ring, clue, chart_guesses) { has_changed = true }
    }
  }

  notes
}

// What follows without pencil marks. A wrestler is settled if her own clues leave her one move, and
// otherwise what they said about her is forgotten.
pub fn deduce_at_sight(ring: Ring, clues: [Clue]) -> Notes {
  var notes = Notes.blank(ring), has_changed = true
  while has_changed {
    has_changed = false
    for clue in clues {
      if apply(edit notes, ring, clue, chart_guesses) { has_changed = true }
    }

    for wrestler in ring.wrestlers() {
      if notes.move_of(wrestler) is not none { continue }
      move = move_at_sight(notes, ring, clues, wrestler) else continue
      notes.settle(:uses(wrestler, move))
      has_changed = true
    }
  }

  notes
}

fn move_at_sight(notes: Notes, ring: Ring, clues: [Clue], wrestler: Wrestler) -> Move? {
  var pencil = copy notes
  guesses = move_guesses(wrestler)
  for clue in clues {
    if clue.involves(ring, wrestler) { _ = apply(edit pencil, ring, clue, guesses) }
  }

  pencil.move_of(wrestler)
}
