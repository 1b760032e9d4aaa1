// Sets all 39,996 matches, checks that each is as it was, and solves each by its hints. Run it
// after any change to the setter, the deductions or the toolchain:
//
//     stet build slow/every_match.stet && tmp/every_match
import parallel
import /site/src/explain { explanation }
import /site/src/fingerprints { fingerprint }
import /site/src/game { Game }
import /site/src/hints { follow, next_hint }
import /site/src/levels { Billing, Level, last_match }
import /site/src/puzzle { Puzzle }
import /site/src/setter { set_puzzle }

table recorded_fingerprint(level: Level) -> Str {
  :warm_up     => "2f9433c44da182a2"
  :undercard   => "12f7e5a497c7600e"
  :main_event  => "c56e582e032daa70"
  :title_night => "7093d94b41dad13a"
}

fn has_promised_clues(puzzle: Puzzle, level: Level) -> Bool {
  clues = puzzle.clues
  Set.of(clues).size == clues.size
    and clues.count(clue => clue is :named(_, _)) == level.named
    and clues.count(clue => clue is :wins(_, _)) == level.counted
    and clues.count(clue => clue is :victory(_, _) | :draw(_, _)) == level.bouts
    and clues.count(clue => clue is :charted(_, _)) == level.charted
}

// Each hint has to be put into words, and at the easier levels it has to fill in a blank.
fn is_solved_by_hints(puzzle: Puzzle, level: Level) -> Bool {
  var game = Game(copy puzzle)
  while next_hint(game) is some(hint) {
    :step(step) = hint else return false
    if explanation(game, step).size != step.clues().size + 1 { return false }
    if not level.needs_pencil and step.survivors(game).size != 1 { return false }
    follow(edit game, hint)
  }

  game.is_solved()
}

fn faults_at(level: Level) -> List<Text> {
  puzzles = parallel.filled_by(last_match, i => set_puzzle(Billing { level, number: i + 1 }))
  verdicts = parallel.map(puzzles, puzzle => {
    (has_promised_clues(puzzle, level), is_solved_by_hints(puzzle, level))
  })

  var faults = List<Text>()
  for i, (has_clues, is_solved) in verdicts {
    if not has_clues {
      faults.push("No. {i + 1} hasn't its level's numbers of clues.")
    }

    if not is_solved {
      faults.push("No. {i + 1} isn't solved by hints as it should be.")
    }
  }

  found = fingerprint(puzzles)
  if found != recorded_fingerprint(level) { faults.push("Its puzzles have changed, to {found}.") }
  faults
}

fn main() -> u8 {
  var status: u8 = 0
  for level in Level.all {
    faults = faults_at(level)
    Console.print(
      "{level.title}: {if faults.is_empty() { "all is well." } else { faults.join(" ") }}"
    )
    if not faults.is_empty() { status = 1 }
  }

  status
}
