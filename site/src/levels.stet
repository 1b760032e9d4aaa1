// The levels, and how a puzzle is named.
import json { Json }
import ./ring { Radius }

// The middle columns say how many clues of each kind the setter gives. A change to a row, or to
// their order, gives old links and saved games different puzzles.
pub table Level | title: Str | radius: Radius | named: Size | counted: Size | bouts: Size
    | charted: Size | needs_pencil: Bool {
  warm_up     | "Warm-up"     | 1 | 4  | 5  | 4  | 3 | false
  undercard   | "Undercard"   | 2 | 8  | 13 | 7  | 2 | false
  main_event  | "Main event"  | 2 | 5  | 13 | 6  | 1 | true
  title_night | "Title night" | 3 | 10 | 27 | 11 | 1 | true
}

pub const last_match = 9999

pub type MatchNumber = Int where 1 <= it <= last_match

// The same billing always gets the same puzzle, so it can be saved or sent to a friend.
pub data Billing { level: Level, number: MatchNumber }
Billing is Json
Level is Json

// How a billing is written in an address, as in "warm_up-3".
pub fn Billing.code(self) -> Text { "{@level.name}-{@number}" }

pub fn Billing.from_code(code: Str) -> Billing? {
  (name, some(digits)) = code.cut('-') else return none
  Billing { level: try Level.from_name(name), number: try MatchNumber.of(try digits.to_int()) }
}

// An address opens the match that it was made for, and so no two matches have the same code.
pub proof fn code_reads_back(billing: Billing) {
  claim Billing.from_code(billing.code()) == billing
}

// The match that's so many further on at the same level, if there is one.
pub fn Billing.plus(self, matches: Int) -> Billing? {
  Billing { level: @level, number: try MatchNumber.of(@number + matches) }
}
