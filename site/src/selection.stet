// The wrestler whom the player has picked, and the marks that can be made on her.
import ./moves { Move }
import ./panpipes
import ./phone_card
import ./ring { Wrestler }
import ./session

pub var picked: Wrestler? = none

pub live can_mark = not session.is_solved
  and @picked is some(wrestler)
  and not session.game.puzzle.is_named(wrestler)
  and not session.work.is_locked(:wrestler(wrestler))

pub fn can_mark_with(move: Move) -> Bool {
  @can_mark and @picked is some(wrestler) and session.work.choices(wrestler).has(move)
}

pub fn pick(wrestler: Wrestler) {
  @picked = wrestler
  phone_card.show_chart(false)
}

// A phone goes back to its first card too, which has the moves or a solved ring's result.
pub fn clear() {
  @picked = none
  phone_card.show_chart(false)
}

pub fn choose(move: Move) {
  wrestler = @picked else return
  if can_mark_with(move) and session.game.notes.move_of(wrestler) != move { panpipes.play([move]) }
  session.write(it => it.choose(wrestler, move))
}

pub fn cross_out(move: Move) {
  wrestler = @picked else return
  session.write(it => it.cross_out(wrestler, move))
}

pub fn erase() {
  wrestler = @picked else return
  session.write(it => it.erase(wrestler))
}
