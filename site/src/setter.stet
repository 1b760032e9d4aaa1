// Sets puzzles. It deals a ring and a fixed number of clues at random, and then makes small changes
// where a solver gets stuck, keeping each that leaves no more in doubt, until nothing is.
import random { Rng }
import ./chart { Chart }
import ./clues { Answer, Clue }
import ./deduce { chart_guesses, chart_rules, deduce, deduce_at_sight }
import ./levels { Billing, Level }
import ./moves { Move }
import ./notes { Notes }
import ./puzzle { Puzzle }
import ./ring { Bout, Ring, Wrestler }

// A draft that's still stuck after this many changes is thrown away.
const changes_per_draft = 300

// An answer, and which parts of it the player is told.
data Draft {
  answer: Answer,
  named: List<Wrestler>,
  counted: List<Wrestler>,
  bouts: List<Bout>,
  charted: List<Clue>,
}

pub fn set_puzzle(billing: Billing) -> Puzzle {
  ring = Ring(billing.level.radius)
  var rng = random.stream(billing.number, Int(billing.level))
  loop {
    draft = polish(edit rng, ring, billing.level) else continue
    clues = draft.clues(ring)
    if billing.level.needs_pencil {
      if deduce_at_sight(ring, clues).are_complete() { continue }
    } else if not draft.has_easy_opening() {
      continue
    }

    return Puzzle.of(copy ring, clues, copy draft.answer) else continue
  }
}

fn polish(edit rng: Rng, ring: Ring, level: Level) -> Draft? {
  var draft = deal(edit rng, ring, level)
  var notes = draft.solve(ring, level)
  for _ in 0..changes_per_draft {
    if notes.are_complete() { return draft }
    var changed = copy draft
    changed.change_near(edit rng, ring, stuck_wrestler(edit rng, ring, notes))
    if changed == draft or not changed.is_varied() { continue }
    changed_notes = changed.solve(ring, level)
    if doubt(changed_notes) <= doubt(notes) { (draft, notes) = (changed, changed_notes) }
  }

  none
}

fn deal(edit rng: Rng, ring: Ring, level: Level) -> Draft {
  var circle: [Move; 5] = [:condor, :puma, :lightning, :twister, :volcano]
  rng.shuffle(edit circle)
  chart = Chart.from_circle(circle) else panic("a shuffle keeps each move once")

  // The first five in this order get different moves, and the first few are named.
  var order = ring.wrestlers(), moves = List.filled(ring.size(), Move.condor)
  rng.shuffle(edit order)
  for turn, wrestler in order {
    moves[wrestler] = circle[if turn < circle.size { turn } else { rng.below(circle.size) }]
  }

  entries = Move.all.flat_map(winner => {
    chart.victims_of(winner).list().map(loser => Clue.charted(winner, loser))
  })

  Draft {
    answer: Answer { chart, moves },
    named: order[..level.named],
    counted: rng.sample(order, level.counted),
    bouts: rng.sample(ring.bouts(), level.bouts),
    charted: rng.sample(entries, level.charted),
  }
}

fn Draft.clues(self, ring: Ring) -> List<Clue> {
  var clues = @charted + chart_rules
  for wrestler in @named { clues.push(:named(wrestler, @answer.moves[wrestler])) }
  for bout in @bouts {
    clues.push(match @answer.outcome(bout.first, bout.second) {
      :win => :victory(bout.first, bout.second)
      :loss => :victory(bout.second, bout.first)
      :draw => :draw(bout.first, bout.second)
    })
  }

  for wrestler in @counted { clues.push(:wins(wrestler, @answer.wins(ring, wrestler))) }
  clues
}

fn Draft.solve(self, ring: Ring, level: Level) -> Notes {
  clues = @clues(ring)
  if level.needs_pencil { deduce(ring, clues) } else { deduce_at_sight(ring, clues) }
}

// Someone uses each move, and at least four of the moves are named.
fn Draft.is_varied(self) -> Bool {
  Move.all.all(move => @answer.moves.has(move))
    and Move.all.count(move => @named.any(wrestler => @answer.moves[wrestler] == move)) >= 4
}

// A known bout between two named wrestlers gives away a blank entry of the chart.
fn Draft.has_easy_opening(self) -> Bool {
  @bouts.any(bout => {
    (first, second) = (@answer.moves[bout.first], @answer.moves[bout.second])
    is_news = first != second
      and not @charted.has(:charted(first, second))
      and not @charted.has(:charted(second, first))
    is_news and @named.has(bout.first) and @named.has(bout.second)
  })
}

// A blank in the chart counts double, since it holds up the whole ring.
fn doubt(notes: Notes) -> Int {
  notes.moves.sum(moves => moves.size()) + 2 * notes.victims.sum(victims => victims.size())
}

// If only the chart is in doubt, then anyone will do.
fn stuck_wrestler(edit rng: Rng, ring: Ring, notes: Notes) -> Wrestler {
  stuck = ring.wrestlers().filter(wrestler => notes.move_of(wrestler) is none)
  rng.choice(stuck) else rng.below(ring.size())
}

// Changes the wrestler's move, or brings a clue to her from elsewhere.
fn Draft.change_near(edit self, edit rng: Rng, ring: Ring, wrestler: Wrestler) {
  match rng.below(10) {
    0 => swap_in(edit rng, edit @named, [wrestler])
    1 | 2 => swap_in(edit rng, edit @counted, [wrestler] + ring.neighbors[wrestler])
    3 | 4 => {
      hers = ring.bouts().filter(bout => bout.first == wrestler or bout.second == wrestler)
      swap_in(edit rng, edit @bouts, hers)
    }
    else => @answer.moves[wrestler] = Move.all[rng.below(Move.all.size)]
  }
}

// Replaces one of those chosen by one of the candidates that isn't chosen yet.
fn swap_in<T: Copy + Equal>(edit rng: Rng, edit chosen: List<T>, candidates: [T]) {
  from candidates

  newcomer = rng.choice(candidates.filter(candidate => not chosen.has(candidate))) else return
  chosen[rng.below(chosen.size)] = newcomer
}
