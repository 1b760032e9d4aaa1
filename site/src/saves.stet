// What the browser keeps between visits: the work and the stars, and the player's place.
//
// They have a slot each, because opening a match mustn't write the work's. A tab that's loading
// sees storage as it was when it began. That may lack another tab's work, or what's being brought
// back after a crash, and writing it back would erase those.
import storage
import ./bookmarks { Bookmarks }
import ./levels { Billing }
import ./progress { Progress }
import ./session
import ./work { Work }

// Only `:unsent` outlasts a crash. The first version saved in `:local`, so a player who has nothing
// newer starts from what's there.
live first_save = storage.slot("progress", Progress())

live saved_progress = storage.slot(
  "progress",
  @first_save.value,
  area: :unsent,
  on.outside_change: session.follow_other_tab(),
)

pub live progress = @saved_progress.value

live saved_bookmarks =
  storage.slot("bookmarks", Bookmarks { recent: @progress.old_bookmarks }, area: :unsent)

pub live bookmarks = @saved_bookmarks.value

pub fn save_work(billing: Billing, work: Work) {
  @saved_progress.change(it => it.keep(billing, work))
}

pub fn save_place(billing: Billing) { @saved_bookmarks.change(it => it.visit(billing)) }
