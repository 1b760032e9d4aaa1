part of deduce

proof fn win_bounds_widen(narrow: Notes, wide: Notes, rivals: [Wrestler], victims: MoveSet) {
  require narrow.are_within(wide) and every rival in rivals { rival < narrow.moves.size }
  claim win_bounds(wide, rivals, victims).0 <= win_bounds(narrow, rivals, victims).0
  claim win_bounds(wide, rivals, victims).1 >= win_bounds(narrow, rivals, victims).1
}

proof fn could_hold_with_more(narrow: Notes, wide: Notes, ring: Ring, clue: Clue) {
  require narrow.are_within(wide) and narrow.moves.size == ring.size() and clue.suits(ring)
  claim if could_hold(narrow, ring, clue) { could_hold(wide, ring, clue) }

  prove every move: Move {
    every victims: MoveSet {
      if could_beat_just(narrow, move, victims) { could_beat_just(wide, move, victims) }
    }
  }

  if clue is :wins(wrestler, count) {
    spec rivals = ring.neighbors[wrestler]
    prove every victims: MoveSet {
      every move: Move {
        if could_win_by(narrow, rivals, move, victims, count) {
          could_win_by(wide, rivals, move, victims, count)
        }
      }
    } by {
      win_bounds_widen(narrow, wide, rivals, victims)
    }
  }
}

// What a clue refutes from some notes is gone from any fuller notes that it has no more to say
// about.
proof fn refuted_already(stuck: Notes, notes: Notes, ring: Ring, clue: Clue, guess: Guess) {
  require stuck.are_within(notes) and is_spent(stuck, ring, clue) and guess.suits(ring)
  require refutes(notes, ring, clue, guess)
  claim not stuck.allow(guess)

  if stuck.allow(guess) {
    if stuck.is_open(guess) {
      prove not refutes(stuck, ring, clue, guess)
      could_hold_with_more(stuck.supposing(guess), notes.supposing(guess), ring, clue)
    } else {
      could_hold_with_more(stuck, notes.supposing(guess), ring, clue)
    }
  }
}

// Once the notes are complete there's no doubt to give a clue the benefit of.
pub proof fn complete_notes_decide(notes: Notes, ring: Ring, clue: Clue, answer: Answer) {
  require notes.are_complete() and notes.admit(answer)
  require notes.moves.size == ring.size() and clue.suits(ring)
  claim could_hold(notes, ring, clue) == clue.is_true_of(ring, answer)
  claim avoids_red_mark(notes, ring, clue) == clue.is_true_of(ring, answer)

  complete_notes_are_exact(notes, answer)
  if clue is :wins(wrestler, count) {
    spec rivals = ring.neighbors[wrestler]
    spec move = answer.moves[wrestler]
    prove every victims in sets_of_two {
      if could_win_by(notes, rivals, move, victims, count) { count == answer.wins(ring, wrestler) }
    } by {
      fills(victims, answer.chart.victims_of(move))
      prove every rival in rivals {
        notes.moves[rival].is_within(victims) == victims.has(answer.moves[rival])
      }

      prove every rival in rivals {
        notes.moves[rival].overlaps(victims) == victims.has(answer.moves[rival])
      }

      prove win_bounds(notes, rivals, victims).0 == answer.wins(ring, wrestler)
      prove win_bounds(notes, rivals, victims).1 == answer.wins(ring, wrestler)
    }
  }
}

proof fn lopsided_cannot_beat_two(notes: Notes, move: Move) {
  require is_lopsided(notes, move) and not notes.may_beat(move, move)
  claim not could_beat_two(notes, move)

  prove every victims in sets_of_two { not could_beat_just(notes, move, victims) }
}

// One way to finish the sheet is enough to keep a clue from turning red, whatever else is wrong.
pub proof fn a_filling_clears(notes: Notes, ring: Ring, clue: Clue, filling: Filling) {
  require filling.clears(notes, ring, clue) and every move: Move { not notes.may_beat(move, move) }
  claim avoids_red_mark(notes, ring, clue)

  prove every move: Move { could_beat_just(notes, move, filling.victims[Int(move)]) }

  match clue {
    :wins(wrestler, count) => {
      spec move = filling.moves[wrestler]
      spec victims = filling.victims[Int(move)]
      spec rivals = ring.neighbors[wrestler]
      prove count == rivals.count(rival => victims.has(filling.moves[rival]))
      prove win_bounds(notes, rivals, victims).0 <= count <= win_bounds(notes, rivals, victims).1
      prove could_win_by(notes, rivals, move, victims, count)
      if victims.size() == 2 {
        is_a_set_of_two(victims)
        prove could_win(notes, ring, wrestler, count)
      } else {
        is_a_move_set(victims)
        lopsided_cannot_beat_two(notes, move)
      }
    }
    :two_each(move) => is_a_set_of_two(filling.victims[Int(move)])
    :victory(winner, loser) => {
      prove notes.may_beat(filling.moves[winner], filling.moves[loser])
      prove could_beat(notes, winner, loser)
    }
    :draw(first, second) => prove notes.moves[second].has(filling.moves[first])
    :named(_, _) | :charted(_, _) => {}
  }
}

pub proof fn full_row_has_two(notes: Notes, ring: Ring, move: Move) {
  require notes.moves.size == ring.size() and avoids_red_mark(notes, ring, :two_each(move))
  require every other: Move {
    not (notes.may_beat(move, other) and notes.may_beat(other, move))
  }

  claim notes.victims[Int(move)].size() == 2

  prove every victims in sets_of_two {
    if could_beat_just(notes, move, victims) { victims == notes.victims[Int(move)] }
  }
}
