// What the page calls things.
import ./chart { Pairing, pairings }
import ./game { Game }
import ./moves { Move, all_moves }
import ./puzzle { Puzzle }
import ./ring { Bout, Wrestler }
import ./wave { champions, most_wins }
import ./work { Work }

const names: List<Text> = [
  "Rosa", "Juana", "Elena", "Wara", "Carmen", "Silvia", "Nina", "Julia", "Marta", "Yola", "Benita",
  "Dina", "Sara", "Reyna", "Alicia", "Leonor", "Flor", "Gloria", "Kantuta", "Irma", "Noelia",
  "Olga", "Teresa", "Vilma", "Ximena", "Zulma", "Amalia", "Celia", "Delia", "Eva", "Frida", "Hilda",
  "Inés", "Lidia", "Mery", "Nelly", "Paola",
]

pub fn name_of(wrestler: Wrestler) -> Text { names[wrestler] }

// Joins words as in "a, b or c".
pub fn series(words: [Text], conjunction: Str) -> Text {
  last = words.last() else panic("a series has a word")
  if words.size == 1 { return last }
  "{words[..words.size - 1].join(", ")} {conjunction} {last}"
}

pub fn titles(moves: [Move], conjunction: Str) -> Text {
  series(moves.map(move => "{move.title}"), conjunction)
}

// All that a wrestler's drawing shows, for someone who can't see it.
pub fn describe_wrestler(game: Game, wrestler: Wrestler) -> Text {
  moves = game.notes.moves[wrestler]
  var text = "{name_of(wrestler)}: "
  text += if moves == all_moves { "no move yet" } else { titles(moves.list(), "or") }
  if game.puzzle.is_named(wrestler) { text += " (given)" }
  if game.puzzle.wins_shown(wrestler) is some(wins) { text += ", {wins.with_noun("win", "wins")}" }
  text
}

pub fn describe_bout(game: Game, bout: Bout) -> Text {
  (first, second) = (name_of(bout.first), name_of(bout.second))
  match game.outcome(bout.first, bout.second) {
    some(:win) => "{first} beats {second}"
    some(:loss) => "{second} beats {first}"
    some(:draw) => "{first} draws with {second}"
    none => "{first} meets {second}"
  }
}

// How a wrestler's bouts stand, as in "Her hat says 3 wins. Bouts: 1 won, 3 open."
pub fn describe_record(game: Game, wrestler: Wrestler) -> Text {
  tally = game.tally(wrestler)
  counts = [(tally.won, "won"), (tally.lost, "lost"), (tally.drawn, "drawn"), (tally.open, "open")]
  parts = counts.filter(((count, _)) => count > 0).map(((count, word)) => "{count} {word}")
  goal = match game.puzzle.wins_shown(wrestler) {
    some(wins) => "Her hat says {wins.with_noun("win", "wins")}."
    none => "Her hat has no number."
  }

  "{goal} Bouts: {parts.join(", ")}."
}

pub fn describe_entry(game: Game, pairing: Pairing) -> Text {
  (first, second) = (pairing.first, pairing.second)
  winner = game.notes.winner_of(first, second) else return "{first.title} or {second.title}?"
  loser = if winner == first { second } else { first }
  given = if game.puzzle.is_charted(first, second) { " (given)" } else { "" }
  "{winner.title} beats {loser.title}{given}"
}

// What a screen reader says after a wrestler or an entry, in place of the trial's square.
pub fn trial_note(is_trying: Bool) -> Str {
  if is_trying { " (trial)" } else { "" }
}

// What's left to do, or else what's wrong.
pub fn describe_standing(game: Game) -> Text {
  broken = game.broken_clues().size
  if broken > 0 {
    return "{broken.with_noun("clue", "clues")} can’t be met as things stand. Look for the red marks."
  }

  wrestlers = game.notes.moves.count(moves => moves.size() > 1)
  arrows = pairings.count(pairing => game.notes.winner_of(pairing.first, pairing.second) is none)
  var left = List<Text>()
  if wrestlers > 0 { left.push(wrestlers.with_noun("wrestler", "wrestlers")) }
  if arrows > 0 {
    left.push("{arrows.with_noun("arrow", "arrows")} of the chart")
  }

  if left.is_empty() { "Solved!" } else { "{series(left, "and")} to go." }
}

pub fn describe_mistakes(count: Int) -> Text {
  if count == 0 { return "No mistakes so far." }
  "{count.with_noun("mistake", "mistakes")} so far."
}

pub fn describe_supposition(work: Work) -> Text {
  match work.supposed() {
    some(:wrestler(wrestler)) =>
      "What if {name_of(wrestler)} uses {titles(work.game.notes.moves[wrestler].list(), "or")}?"
    some(:entry(pairing)) => "What if {describe_entry(work.game, pairing)}?"
    none => "Make a guess, and see where it leads."
  }
}

pub fn describe_champions(puzzle: Puzzle) -> Text {
  winners = champions(puzzle).map(name_of)
  wins = most_wins(puzzle).with_noun("win", "wins")
  if winners.size == 1 { return "{winners[0]} takes the golden hat, with {wins}." }
  "{series(winners, "and")} take golden hats, with {wins} each."
}
