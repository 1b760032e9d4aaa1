// Plays on a phone that's held upright. A click scrolls to its target if it has to, so these tests
// look at where things are before each press as well as after it.
import test_tabs { BoundingBox, BrowserTab, css, open_blank_tab, wait }
import ./chart { Pairing, pairings }
import ./levels { Billing, Level }
import ./moves { Move }
import ./playing {
  award_stars, count_of, cross_out, entry, is_solved, is_wave_over, label_of, question_of,
}
import ./setter { set_puzzle }
import ./words { name_of }

with test_tabs

pub data Phone { tab: BrowserTab, width: Int, height: Int }

pub fn open_phone(code: Str, size: (Int, Int)) -> Phone {
  // Buttons are larger on a touch screen.
  tab = open_blank_tab()
  tab.add_touch_screen()
  tab.resize(size.0, size.1)
  tab.visit("/?match={code}")
  tab.store(:local, "muted", "true")
  Phone { tab, width: size.0, height: size.1 }
}

pub fn is_inside(inner: BoundingBox, outer: BoundingBox) -> Bool {
  inner.x >= outer.x
    and inner.y >= outer.y
    and inner.x + inner.width <= outer.x + outer.width
    and inner.y + inner.height <= outer.y + outer.height
}

pub fn Phone.has_on_screen(self, box: BoundingBox) -> Bool {
  is_inside(box, BoundingBox { x: 0.0, y: 0.0, width: F64(@width), height: F64(@height) })
}

// Every wrestler is on the screen, with no card or button over her.
pub fn Phone.expect_whole_ring(self) {
  wrestlers = @tab.bounding_boxes(css(".wrestler .halo"))
  covers = @tab.bounding_boxes(css("header, .panel, button"))
  expect wrestlers.size == @tab.count(css(".wrestler"))
  for box in wrestlers {
    expect @has_on_screen(box) and not covers.any(cover => cover.overlaps(box))
  }
}

pub fn Phone.press(self, target: Str) {
  expect @has_on_screen(@tab.bounding_box(target))
  @expect_whole_ring()
  @tab.click(target)
  @expect_whole_ring()
}

// Makes the one press that's allowed, if the target is on the other card.
fn Phone.reach(self, target: Str) {
  if not @tab.is_visible(target) { @press(css(".ringside .switch")) }
  @press(target)
}

// The box round a line of type is about 1.15 times as high as the type's size.
pub fn Phone.expect_readable_names(self) {
  if @tab.count(css(".name-tag")) == 0 { return }
  numbers = @tab.bounding_boxes(css(".arena .hat text"))
  for name in @tab.bounding_boxes(css(".name-tag text")) { expect name.height >= 11.5 }
  for tag in @tab.bounding_boxes(css(".name-tag")) {
    expect @has_on_screen(tag) and not numbers.any(number => number.overlaps(tag))
  }
}

const ticket_sizes = [(390, 800), (360, 640)]

test "a hint on the largest ring can be read with its button and every wrestler" {
  set_time_limit(120s)
  phone = open_phone("title_night-3", each(ticket_sizes))
  for (press, next) in [("Hint", "Why?"), ("Why?", "Write it in")] {
    phone.press(press)
    expect phone.has_on_screen(phone.tab.bounding_box(next))
    box = phone.tab.bounding_box(css(".hint .lines"))
    expect phone.has_on_screen(box)
    expect phone.tab.bounding_boxes(css(".hint p")).all(line => is_inside(line, box))
  }
}

test "the names in a hint on the largest ring can be read, and so can their hats" {
  set_time_limit(120s)
  phone = open_phone("title_night-3", each(ticket_sizes))
  for press in ["Hint", "Why?"] {
    phone.tab.click(press)
    expect phone.tab.texts(css(".name-tag")) == ["Vilma", "Eva"]
    expect phone.tab.texts(css(".wrestler.marked .hat text")) == ["3", "4"]
    phone.expect_readable_names()
  }
}

test "an arrow is set and a move crossed out with all of the largest ring in view" {
  set_time_limit(120s)
  phone = open_phone("title_night-3", each(ticket_sizes))
  for target in ["Puma or Volcano?", "Puma beats Volcano"] { phone.reach(target) }
  expect phone.tab.is_visible("Volcano beats Puma")
  for target in [css("#wrestler-0"), "Cross out Condor"] { phone.reach(target) }
  expect label_of(phone.tab, 0) == "Rosa: Puma, Lightning, Twister or Volcano, 3 wins"
}

// The smallest phone, a large one, and the widest window that's laid out as a phone.
const sizes = [(360, 640), (412, 915), (639, 640)]

const hint_button = ".ringside .primary"

// The words begin in a box that's on the screen, and scrolling just that box reaches their end.
fn Phone.expect_readable_words(self) {
  words = css(".hint .lines, .standing")
  box = @tab.bounding_box(words)
  expect @has_on_screen(box) and @has_on_screen(@tab.bounding_box(css(hint_button)))
  lines = @tab.bounding_boxes(css(".hint p, .standing"))
  expect lines[0].y >= box.y
  if lines.all(line => is_inside(line, box)) { return }

  // There's room for three lines at once.
  expect box.height >= 48.0
  @tab.scroll_by(words, 0.0, 2000.0)
  wait(1s)
  last = @tab.bounding_box(css(".hint p:last-child"))
  expect last.y + last.height <= box.y + box.height + 1.0 and @tab.bounding_box(words) == box
}

fn Phone.follow_hints(self, presses: Int) {
  for _ in 0..presses {
    if is_solved(@tab) { return }
    @press(css(hint_button))
    @expect_readable_words()
    @expect_readable_names()
  }
}

test "at any level and size, each press of the hint's button shows its words and the whole ring" {
  set_time_limit(120s)
  phone = open_phone("{each(Level.all).name}-2", each(sizes))

  // The first hint is then about a mistake, or else there's one fewer to give.
  phone.tab.press_in(css(".wrestler:nth-child(1 of .wrestler:not(:has(.named)))"), "1")
  phone.follow_hints(8)
}

test "hints can be read all the way through the largest ring on the smallest phone, with stars" {
  set_time_limit(1200s)
  phone = open_phone("title_night-9999", (360, 640))
  award_stars(phone.tab, 99)
  phone.follow_hints(1000)
  wait(10s)
  expect is_wave_over(phone.tab)
  phone.press("Watch again")
}

test "at every size in between, the ring and either card leave three lines for a hint" {
  set_time_limit(600s)
  tab = open_phone("title_night-3", (360, 640)).tab
  for press in ["Hint", "Why?"] { tab.click(press) }
  if each(false, true) { tab.click("Moves") }
  for width in [360, 390, 430, 639] {
    for height in [640, 667, 720, 799, 800, 860, 1100] {
      tab.resize(width, height)
      phone = Phone { tab, width, height }
      phone.expect_whole_ring()
      phone.expect_readable_words()
      phone.expect_readable_names()
      expect tab.bounding_box(css(".hint .lines")).height >= 48.0
    }
  }
}

test "a hint that's too long for its box scrolls there, and the ring stays put" {
  set_time_limit(120s)
  phone = open_phone("title_night-39", (360, 640))
  for _ in 0..29 { phone.tab.press("h") }
  expect phone.tab.texts(css(".hint p")).join("").size == 380
  phone.expect_readable_words()
  phone.expect_whole_ring()
}

test "a hint brings the ring back if the player has scrolled down the page" {
  set_time_limit(120s)
  phone = open_phone("title_night-3", (360, 640))
  phone.tab.scroll_by(css("#arena"), 0.0, 2000.0)
  wait(1s)
  expect not phone.has_on_screen(phone.tab.bounding_box(css("#wrestler-0")))
  phone.tab.click("Hint")
  phone.expect_whole_ring()
  phone.expect_readable_words()
}

test "at any size, every entry and move can be pressed with the whole ring in view" {
  set_time_limit(120s)
  phone = open_phone("title_night-3", each(sizes))
  phone.reach(css("#wrestler-36"))
  for move in Move.all {
    for target in ["Cross out {move.title}", "{move.title}", "Erase"] { phone.reach(target) }
  }

  // This makes some rows red, and as long as they can be.
  given = Pairing { first: :condor, second: :volcano }
  for pairing in pairings {
    if pairing != given { phone.reach(entry(pairing.first, pairing.second)) }
  }

  expect phone.tab.is_visible("10 of 10") and phone.tab.count(css("li.broken")) == 4
  card = phone.tab.bounding_box(css(".chart-card"))
  expect phone.tab.bounding_boxes(css(".chart-card li *")).all(box => is_inside(box, card))
  phone.expect_readable_words()

  // A hint takes none of them out of reach.
  phone.press("Hint")
  for box in phone.tab.bounding_boxes(css(".entry")) {
    expect phone.has_on_screen(box) and box.width >= 24.0
  }
}

test "the card under the ring follows the play, and its switch is red for a row that's hidden" {
  tab = open_phone("undercard-1", (360, 640)).tab
  expect tab.is_visible(css(".move-card")) and not tab.is_visible(css(".chart-card"))
  tab.click("Hint")
  expect tab.is_visible(css(".entry.marked")) and not tab.is_visible(css(".move-card"))
  for other in ["Twister", "Volcano"] { tab.click("Condor or {other}?") }
  expect tab.is_visible(css("li.broken")) and not tab.is_visible(css(".switch.broken"))
  tab.click(css("#wrestler-4"))
  expect tab.is_visible("Cross out Puma") and tab.texts(css(".switch.broken")) == ["Chart"]
  for press in ["Undo", "Chart", "Moves"] { tab.click(press) }
  expect tab.is_visible("Cross out Puma") and not tab.is_visible(css(".switch.broken"))
}

test "a name hides none of her pencil marks, in a hint or in a trial" {
  set_time_limit(120s)
  tab = open_phone("title_night-3", (360, 640)).tab
  tab.click(css("#wrestler-0"))
  hers = set_puzzle(Billing { level: :title_night, number: 3 }).answer.moves[0]
  cross = "Cross out {hers.title}"
  for press in each([cross, "Hint"], ["What if", "{cross}"]) { tab.click(press) }
  name = tab.bounding_box(css(".name-tag"))
  marks = tab.bounding_boxes(css("#wrestler-0 .pencil"))
  expect marks.size == 4 and marks.all(mark => mark.y + mark.height / 2.0 > name.y + name.height)
}

// The question, the standing and every button are whole on the screen, and none covers another.
fn Phone.expect_whole_trial(self) {
  @expect_whole_ring()
  card = @tab.bounding_box(css(".ringside"))
  parts = @tab.bounding_boxes(css(".supposition, .standing, .ringside button"))
  expect @has_on_screen(card) and parts.size == 10
  for box in parts {
    expect is_inside(box, card) and box.width >= 24.0 and box.height >= 14.0
    expect parts.count(other => other.overlaps(box)) == 1
  }
}

test "a trial is played on the largest ring with its buttons, its question and every wrestler" {
  set_time_limit(120s)
  phone = open_phone("title_night-3", each(ticket_sizes))
  circle = entry(:puma, :volcano)
  for target in ["What if", css("#wrestler-0"), "Cross out Condor", circle, circle] {
    phone.reach(target)
    phone.expect_whole_trial()
  }

  expect phone.tab.is_visible("Volcano beats Puma (trial)")
  expect question_of(phone.tab) == "What if Rosa uses Puma, Lightning, Twister or Volcano?"
  phone.press("Rule it out")
  expect label_of(phone.tab, 0) == "Rosa: Condor, 3 wins"
    and phone.tab.is_visible("Puma or Volcano?")
}

test "a trial can be started while the longest of a hint's buttons shows" {
  set_time_limit(120s)
  phone = open_phone("title_night-3", (360, 640))
  for press in ["Hint", "Why?"] { phone.press(press) }
  buttons = phone.tab.bounding_boxes(css(".ringside button"))
  for box in buttons {
    expect box.width >= 30.0 and buttons.count(other => other.overlaps(box)) == 1
  }

  phone.press("What if")
  phone.expect_whole_trial()
}

test "at every size, the longest question fits with either card, and no square hides a number" {
  set_time_limit(600s)
  tab = open_phone("title_night-1", (360, 640)).tab
  award_stars(tab, 99)
  tab.click("What if")
  cross_out(tab, 18, "Puma")
  expect question_of(tab) == "What if Kantuta uses Condor, Lightning, Twister or Volcano?"
  for wrestler in 0..37 {
    if wrestler != 18 { tab.press_in(css("#wrestler-{wrestler}"), "1") }
  }

  // A square is drawn under its own wrestler, and keeps clear of the others' hats.
  squares = tab.bounding_boxes(css(".arena .trial-square"))
  numbers = tab.bounding_boxes(css(".arena .hat text"))
  expect squares.size == 27 and tab.count(css(".trial-square ~ .stance")) == 27
  for square in squares {
    expect numbers.all(box => is_inside(box, square) or not box.overlaps(square))
  }

  if each(false, true) { tab.click("Chart") }
  for width in [360, 390, 430, 639] {
    for height in [640, 667, 720, 799, 800, 860, 1100] {
      tab.resize(width, height)
      Phone { tab, width, height }.expect_whole_trial()
    }
  }
}

test "in a trial, any wrestler's name can be read, and covers no number and no result" {
  set_time_limit(300s)
  phone = open_phone("title_night-1", (360, 640))
  phone.tab.click("What if")
  puzzle = set_puzzle(Billing { level: :title_night, number: 1 })
  for wrestler in puzzle.ring.wrestlers() {
    if puzzle.is_named(wrestler) { continue }
    phone.tab.press_in(css("#wrestler-{wrestler}"), "1")
    expect phone.tab.texts(css(".name-tag")) == [name_of(wrestler)]
    phone.expect_readable_names()

    // What's drawn later lies on top.
    expect phone.tab.count(css(".name-tag ~ .bout")) == phone.tab.count(css(".bout"))
    phone.tab.press("backspace")
  }
}

// Every button and all of the words are whole on the screen, and none covers another.
fn Phone.expect_whole_ringside(self) {
  @expect_whole_ring()
  card = @tab.bounding_box(css(".ringside"))
  parts = @tab.bounding_boxes(css(".standing, .count, .hint .lines, .ringside button"))
  expect @has_on_screen(card)
  expect ["Check", "What if", css(hint_button)].all(button => parts.has(@tab.bounding_box(button)))
  for box in parts {
    expect is_inside(box, card) and parts.count(other => other.overlaps(box)) == 1
  }

  for box in @tab.bounding_boxes(css(".ringside button")) {
    expect box.width >= 24.0 and box.height >= 24.0
  }
}

test "mistakes are made and counted on the largest ring with every wrestler and button in view" {
  set_time_limit(120s)
  phone = open_phone("title_night-3", each(ticket_sizes))
  for target in [css("#wrestler-0"), "Cross out Twister", "Puma or Volcano?", "Check"] {
    phone.reach(target)
    phone.expect_whole_ringside()
  }

  expect count_of(phone.tab) == "2 mistakes so far."
}

test "at every size, Check fits beside a hint, and its count under the longest standing" {
  set_time_limit(600s)
  tab = open_phone("title_night-3", (360, 640)).tab
  award_stars(tab, 99)
  if each(false, true) {
    for press in ["Hint", "Why?"] { tab.click(press) }
  } else {
    for wrestler in 0..37 { tab.press_in(css("#wrestler-{wrestler}"), "1") }
    tab.click("Check")
    expect tab.has_text(css(".standing"), "can’t be met") and count_of(tab) is not none
  }

  if each(false, true) { tab.click(css(".ringside .switch")) }
  for width in [360, 390, 430, 639] {
    for height in [640, 667, 720, 799, 800, 860, 1100] {
      tab.resize(width, height)
      Phone { tab, width, height }.expect_whole_ringside()
    }
  }
}

test "Check leaves the card under the ring as it is, so that doesn't say where a mistake is" {
  tab = open_phone("undercard-1", (360, 640)).tab
  for press in ["Chart", "Condor or Puma?", "Moves", "Check"] { tab.click(press) }
  expect count_of(tab) == "1 mistake so far." and tab.is_visible(css(".move-card"))
  for press in ["Undo", css("#wrestler-4"), "Lightning", "Chart", "Check"] { tab.click(press) }
  expect count_of(tab) == "1 mistake so far." and tab.is_visible(css(".chart-card"))
}

test "C brings the ring and the count back if the player has scrolled down the page" {
  set_time_limit(120s)
  phone = open_phone("title_night-3", (360, 640))
  phone.tab.scroll_by(css("#arena"), 0.0, 2000.0)
  wait(1s)
  expect not phone.has_on_screen(phone.tab.bounding_box(css("#wrestler-0")))
  phone.tab.press("c")
  phone.expect_whole_ringside()
}

test "a laptop has both cards, and no switch" {
  tab = open_phone("title_night-3", (1360, 800)).tab
  tab.click("Hint")
  expect tab.is_visible(css(".move-card")) and tab.is_visible(css(".chart-card"))
  expect not tab.is_visible(css(".switch"))
}
