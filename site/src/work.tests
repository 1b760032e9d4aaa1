import json
import random
import ./chart { Pairing, pairings }
import ./hints { follow, next_hint }
import ./moves { Move, all_moves, only }
import ./samples { small_answer, small_puzzle }

fn Work.change(edit self, press: fn(edit Game)) {
  var written = copy @game
  press(edit written)
  @write(written)
}

// Wrestler 3 has a firm cross, wrestler 5 has a firm move, and two entries are firm, one each way.
fn begun() -> Work {
  var game = Game(small_puzzle())
  game.cross_out(3, :puma)
  game.choose(5, :volcano)
  game.write_entry(:condor, :puma, :condor)
  game.write_entry(:condor, :twister, :twister)
  var work = Work(game)
  work.start_trial()
  work
}

test "a firm move, arrow or cross can't be changed" {
  var work = begun()
  move = each(Move.all)
  work.change(it => it.choose(5, move))
  work.change(it => it.cross_out(5, move))
  work.change(it => it.erase(5))
  work.change(it => it.cycle_entry(:condor, :puma))
  work.change(it => it.cycle_entry(:condor, :twister))
  work.change(it => it.choose(3, :puma))
  work.change(it => it.cross_out(3, :puma))
  expect work == begun()
}

test "erasing, or taking a move back, returns a wrestler to her firm marks" {
  var work = begun()
  work.change(it => it.choose(3, :twister))
  expect work.game.notes.moves[3] == only(:twister)
  if each(true, false) {
    work.change(it => it.erase(3))
  } else {
    work.change(it => it.choose(3, :twister))
  }

  expect work.game.notes.moves[3] == all_moves.minus(:puma) and work.is_in_trial()
}

test "Keep makes all that's written firm, and Drop gives back the firm sheet" {
  var kept = begun()
  kept.change(it => it.choose(6, :twister))
  kept.start_trial()
  var dropped = copy kept
  kept.keep_trial()
  dropped.drop_trial()
  expect not kept.is_in_trial() and kept.firm().notes.move_of(6) == :twister
  expect not dropped.is_in_trial() and dropped.game == begun().game
}

test "a trial that solves the ring is kept at once, and no other can be started" {
  var work = begun()
  for wrestler, move in small_answer().moves { work.change(it => it.choose(wrestler, move)) }
  for a in Move.all {
    for b in small_answer().chart.victims_of(a).list() {
      work.change(it => it.write_entry(a, b, a))
    }
  }

  expect work.game.is_solved() and not work.is_in_trial()
  work.start_trial()
  expect not work.is_in_trial()
}

test "ruling out the last wrong guess can solve the ring" {
  var game = Game(small_puzzle())
  for wrestler in [3, 5] { game.choose(wrestler, small_answer().moves[wrestler]) }
  for move in [Move.condor, :lightning, :twister] { game.cross_out(6, move) }
  for a in Move.all {
    for b in small_answer().chart.victims_of(a).list() { game.write_entry(a, b, a) }
  }

  var work = Work(game)
  work.start_trial()
  work.change(it => it.choose(6, :volcano))
  work.rule_out_supposition()
  expect work.game.is_solved()
}

fn reloaded(work: Work) -> Work {
  text = json.encode((work.firm().notes, work.saved_trial()))
  (firm_notes, saved) = json.decode<(Notes, SavedTrial?)>(text)
  var fresh = Work(Game(small_puzzle()))
  fresh.resume(firm_notes, saved)
  fresh
}

test "whatever is saved as a trial, the firm sheet is still there to go back to" (
  saved: SavedTrial,
) {
  var work = Work(Game(small_puzzle()))
  work.resume(begun().game.notes, saved)
  expect work.firm() == begun().game
}

test "a saved trial that contradicts its firm sheet is left out" {
  var work = Work(Game(small_puzzle()))
  work.resume(begun().game.notes, SavedTrial { notes: Game(small_puzzle()).notes, changed: [] })
  expect work == Work(begun().game)
}

test "a saved trial's order is mended where it doesn't match the marks" {
  var game = begun().game, work = Work(Game(small_puzzle()))
  game.choose(6, :puma)
  changed: List<Subject> = [
    :wrestler(99),
    :wrestler(3),
    :entry(Pairing { first: :puma, second: :puma }),
  ]
  work.resume(begun().game.notes, SavedTrial { notes: game.notes, changed })
  expect work.saved_trial() == SavedTrial { notes: game.notes, changed: [:wrestler(6)] }
}

// A plain model, from the ticket's words. A sheet has a cell for each of the sample's seven
// wrestlers and then each entry, which lists the moves that she may use, or that may win.
type Sheet = List<List<Move>>

// `since` has the time at which each cell began to differ from the firm sheet.
data Model { sheet: Sheet, firm: Sheet? = none, since: Map<Int, Int> = Map() }

fn cells_of(game: Game) -> Sheet {
  game.notes.moves.map(moves => moves.list())
    + pairings.map(pairing => match game.notes.winner_of(pairing.first, pairing.second) {
      some(winner) => [winner]
      none => [pairing.first, pairing.second]
    })
}

fn subject_at(cell: Int) -> Subject {
  if cell < 7 { :wrestler(cell) } else { :entry(pairings[cell - 7]) }
}

// What a cell goes back to when it's erased.
fn Model.bare(self, cell: Int) -> List<Move> { (@firm else cells_of(Game(small_puzzle())))[cell] }

fn Model.set(edit self, cell: Int, moves: List<Move>, now: Int) {
  bare = @bare(cell)
  if moves.is_empty() or not moves.all(move => bare.has(move)) { return }
  @sheet[cell] = moves
  if @firm is none or moves == bare {
    @since.swap_remove(cell)
  } else if not @since.has(cell) {
    @since[cell] = now
  }
}

fn Model.oldest(self) -> Int? { @since.keys().min_by(cell => @since.get(cell) else 0) }

test "any presses agree with a plain model of a trial" {
  set_time_limit(120s)
  var work = Work(Game(small_puzzle())), rng = random.new(each(1..=40))
  var model = Model { sheet: cells_of(work.game) }
  for now in 0..100 {
    (wrestler, move, entry) = (rng.below(7), Move.all[rng.below(5)], rng.below(4))
    had = copy model.sheet[wrestler]
    match rng.below(20) {
      0..=3 => {
        work.change(it => it.choose(wrestler, move))
        model.set(wrestler, if had == [move] { model.bare(wrestler) } else { [move] }, now)
      }
      4..=7 => {
        work.change(it => it.cross_out(wrestler, move))
        model.set(wrestler, Move.all.filter(other => had.has(other) != (other == move)), now)
      }
      8..=9 => {
        work.change(it => it.erase(wrestler))
        model.set(wrestler, model.bare(wrestler), now)
      }
      10..=13 => {
        Pairing { first, second } = pairings[entry]
        work.change(it => it.cycle_entry(first, second))
        winners = model.sheet[7 + entry]
        next: List<Move> = if winners.size == 2 {
          [first]
        } else if winners == [first] {
          [second]
        } else {
          [first, second]
        }

        model.set(7 + entry, next, now)
      }
      14..=16 => {
        work.start_trial()
        if model.firm is none { model.firm = model.sheet }
      }
      17 => {
        work.keep_trial()
        model = Model { sheet: model.sheet }
      }
      18 => {
        work.drop_trial()
        model = Model { sheet: model.firm else model.sheet }
      }
      else => {
        work.rule_out_supposition()
        if model.oldest() is some(cell) and model.firm is some(firm) {
          var sheet = copy firm
          sheet[cell].retain(other => not model.sheet[cell].has(other))
          model = Model { sheet }
        }
      }
    }

    expect cells_of(work.game) == model.sheet and work.is_in_trial() == (model.firm is not none)
    expect cells_of(work.firm()) == (model.firm else model.sheet)
    expect reloaded(work) == work
    expect work.supposed() == model.oldest().map(subject_at)
    for cell in 0..17 {
      expect work.is_trying(subject_at(cell)) == model.since.has(cell)
    }
  }
}

test "mistakes aren't counted until a trial has ended, nor once the ring is solved" {
  var work = begun()
  expect work.mistake_count() is none
  work.change(it => it.choose(6, :twister))
  expect work.mistake_count() is none
  work.keep_trial()
  expect work.mistake_count() == 1
  while next_hint(work.game) is some(hint) { work.change(it => follow(edit it, hint)) }
  expect work.mistake_count() is none
}
