// The places on a sheet that a hint, a mistake or a trial can be about.
import json { Json }
import ./chart { Pairing, pairings }
import ./deduce { move_guesses }
import ./notes { Guess }
import ./ring { Ring, Wrestler }

// A blank for the player to fill in. It's saved with an open trial.
pub type Subject = wrestler(Wrestler) | entry(Pairing)
Subject is Json

pub fn Subject.guesses(self) -> List<Guess> {
  match self {
    :wrestler(wrestler) => move_guesses(wrestler)
    :entry(pairing) => [
      :beats(pairing.first, pairing.second),
      :beats(pairing.second, pairing.first),
    ]
  }
}

pub fn subjects_in(ring: Ring) -> List<Subject> {
  claim are_all_subjects(ring, result)

  pairings.map(pairing => Subject.entry(pairing))
    + ring.wrestlers().map(wrestler => Subject.wrestler(wrestler))
}

pub spec fn are_all_subjects(ring: Ring, subjects: [Subject]) -> Bool {
  (every wrestler: Wrestler {
    subjects.has(:wrestler(wrestler)) == (wrestler < ring.size())
  })
    and every pairing: Pairing {
      subjects.has(:entry(pairing)) == (Int(pairing.first) < Int(pairing.second))
    }
}
