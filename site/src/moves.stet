// The five signature moves, and sets of them.
import json { Json }

pub table Move | title: Str {
  condor       | "Condor"
  puma         | "Puma"
  lightning    | "Lightning"
  twister      | "Twister"
  volcano      | "Volcano"
}

Move is Json

// One bit for each move, since the setter tries a great many of these.
pub data MoveSet { bits: u8 } where bits < 32
MoveSet is Json

pub const no_moves = MoveSet { bits: 0 }
pub const all_moves = MoveSet { bits: 31 }

pub const move_sets = List.filled_by(32, bits => MoveSet { bits: u8(bits) })

// The ten sets of two moves.
pub const sets_of_two = [u8(3), 5, 6, 9, 10, 12, 17, 18, 20, 24].map(bits => MoveSet { bits })

fn bit(move: Move) -> u8 { u8(1) << Int(move) }

pub fn only(move: Move) -> MoveSet {
  claim every other: Move { result.has(other) == (other == move) }

  MoveSet { bits: bit(move) }
}

pub fn MoveSet.has(self, move: Move) -> Bool { (@bits & bit(move)) != 0 }

pub fn MoveSet.plus(self, move: Move) -> MoveSet {
  claim every other: Move { result.has(other) == (other == move or @has(other)) }

  MoveSet { bits: @bits | bit(move) }
}

pub fn MoveSet.minus(self, move: Move) -> MoveSet {
  claim every other: Move { result.has(other) == (other != move and @has(other)) }

  MoveSet { bits: @bits & ~bit(move) }
}

pub fn MoveSet.without(self, other: MoveSet) -> MoveSet {
  claim every move: Move { result.has(move) == (@has(move) and not other.has(move)) }

  MoveSet { bits: @bits & ~other.bits }
}

pub fn MoveSet.shared_with(self, other: MoveSet) -> MoveSet {
  claim every move: Move { result.has(move) == (@has(move) and other.has(move)) }
  claim if @is_within(other) { result == self }

  MoveSet { bits: @bits & other.bits }
}

pub fn MoveSet.overlaps(self, other: MoveSet) -> Bool {
  claim result == any move: Move { @has(move) and other.has(move) }

  (@bits & other.bits) != 0
}

pub fn MoveSet.is_within(self, other: MoveSet) -> Bool {
  claim result == every move: Move {
    if @has(move) { other.has(move) }
  }

  (@bits & ~other.bits) == 0
}

pub fn MoveSet.size(self) -> Int {
  claim result == Move.all.count(move => @has(move))

  @bits.count_ones()
}

pub fn MoveSet.list(self) -> List<Move> { Move.all.filter(move => @has(move)) }

// The set's move, if it has exactly one.
pub fn MoveSet.single(self) -> Move? {
  claim every move: Move { (result == some(move)) == (self == only(move)) }

  Move.all.first_where(move => self == only(move))
}

pub proof fn set_of_one(moves: MoveSet, a: Move, b: Move) {
  require moves.size() == 1 and moves.has(a) and moves.has(b)
  claim a == b
}

pub proof fn fills(part: MoveSet, whole: MoveSet) {
  require part.is_within(whole) and part.size() == whole.size()
  claim part == whole
}

pub proof fn within_each_other(one: MoveSet, other: MoveSet) {
  require one.is_within(other) and other.is_within(one)
  claim one == other
}

pub proof fn is_a_set_of_two(moves: MoveSet) {
  require moves.size() == 2
  claim sets_of_two.has(moves)
}

pub proof fn is_a_move_set(moves: MoveSet) { claim move_sets.has(moves) }
