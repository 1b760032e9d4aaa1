// Scrolls to the words that the player has asked for: a count, a hint or a trial's question.
import ./session

// An upright screen shows the ring too, where there's room for both. The words come last, so that
// they win where there isn't. A solved ring has no words to give, and its wave is to be watched.
pub fn bring_words_into_view() {
  if session.is_solved { return }
  if Window.matches_media("(orientation: portrait)") { Window.scroll_into_view("arena") }
  for id in ["ringside", "words"] { Window.scroll_into_view(id) }
}
