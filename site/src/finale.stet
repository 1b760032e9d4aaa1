// Plays the wave.
import ./panpipes
import ./session
import ./wave { last_beat, winning_moves }

// This is none except while the wave is playing.
pub var beat: Int? = none

pub live is_over = session.is_solved and @beat is none

pub action play() {
  restart if running

  beats = last_beat(session.game.puzzle.ring)
  @beat = 0
  Window.scroll_into_view("arena")
  await sleep(900ms)
  for next in 1..=beats {
    @beat = next
    panpipes.play(winning_moves(session.game.puzzle, next))

    // A wider ring has more beats, so they come faster.
    await sleep(180ms + 3s / beats)
  }

  @beat = none
}

pub fn stop() {
  play.stop()
  @beat = none
}
