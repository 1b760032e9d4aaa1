// Plays on a phone that's held upright. A click scrolls to its target if it has to, so these tests
// look at where things are before each press as well as after it.
import test_tabs { BoundingBox, BrowserTab, css, wait }
import ./chart { pairings }
import ./levels { Level }
import ./moves { Move }
import ./playing { label_of, open_match, open_with_stars }

with test_tabs

data Phone { tab: BrowserTab, width: Int, height: Int }

fn open_phone(code: Str, size: (Int, Int)) -> Phone {
  tab = open_match(code)
  tab.resize(size.0, size.1)
  Phone { tab, width: size.0, height: size.1 }
}

fn is_inside(inner: BoundingBox, outer: BoundingBox) -> Bool {
  inner.x >= outer.x
    and inner.y >= outer.y
    and inner.x + inner.width <= outer.x + outer.width
    and inner.y + inner.height <= outer.y + outer.height
}

fn Phone.has_on_screen(self, box: BoundingBox) -> Bool {
  is_inside(box, BoundingBox { x: 0.0, y: 0.0, width: F64(@width), height: F64(@height) })
}

// Every wrestler is on the screen, with no card or button over her.
fn Phone.expect_whole_ring(self) {
  wrestlers = @tab.bounding_boxes(css(".wrestler .halo"))
  covers = @tab.bounding_boxes(css("header, .panel, button"))
  expect wrestlers.size == @tab.count(css(".wrestler"))
  for box in wrestlers {
    expect @has_on_screen(box) and not covers.any(cover => cover.overlaps(box))
  }
}

fn Phone.press(self, target: Str) {
  expect @has_on_screen(@tab.bounding_box(target))
  @expect_whole_ring()
  @tab.click(target)
  @expect_whole_ring()
}

// Makes the one press that's allowed, if the target is on the other card.
fn Phone.reach(self, target: Str) {
  if not @tab.is_visible(target) { @press(css(".ringside .switch")) }
  @press(target)
}

// The box round a line of type is about 1.15 times as high as the type's size.
fn Phone.expect_readable_names(self) {
  numbers = @tab.bounding_boxes(css(".arena .hat text"))
  for name in @tab.bounding_boxes(css(".name-tag text")) { expect name.height >= 11.5 }
  for tag in @tab.bounding_boxes(css(".name-tag")) {
    expect @has_on_screen(tag) and not numbers.any(number => number.overlaps(tag))
  }
}

const ticket_sizes = [(390, 800), (360, 640)]

test "a hint on the largest ring can be read with its button and every wrestler" {
  set_time_limit(120s)
  phone = open_phone("title_night-3", each(ticket_sizes))
  for (press, next) in [("Hint", "Why?"), ("Why?", "Write it in")] {
    phone.press(press)
    expect phone.has_on_screen(phone.tab.bounding_box(next))
    box = phone.tab.bounding_box(css(".hint .lines"))
    expect phone.has_on_screen(box)
    expect phone.tab.bounding_boxes(css(".hint p")).all(line => is_inside(line, box))
  }
}

test "the names in a hint on the largest ring can be read, and so can their hats" {
  set_time_limit(120s)
  phone = open_phone("title_night-3", each(ticket_sizes))
  for press in ["Hint", "Why?"] {
    phone.tab.click(press)
    expect phone.tab.texts(css(".name-tag")) == ["Vilma", "Eva"]
    expect phone.tab.texts(css(".wrestler.marked .hat text")) == ["3", "4"]
    phone.expect_readable_names()
  }
}

test "an arrow is set and a move crossed out with all of the largest ring in view" {
  set_time_limit(120s)
  phone = open_phone("title_night-3", each(ticket_sizes))
  for target in ["Puma or Volcano?", "Puma beats Volcano"] { phone.reach(target) }
  expect phone.tab.is_visible("Volcano beats Puma")
  for target in [css("#wrestler-0"), "Cross out Condor"] { phone.reach(target) }
  expect label_of(phone.tab, 0) == "Rosa: Puma, Lightning, Twister or Volcano, 3 wins"
}

// The smallest, two common ones, and the widest that's laid out as a phone, both short and tall.
const sizes = [(360, 640), (375, 667), (412, 915), (639, 640), (639, 1100)]

const hint_button = ".ringside .primary"

// The words begin in a box that's on the screen, and scrolling just that box reaches their end.
fn Phone.expect_readable_words(self) {
  words = css(".hint .lines, .standing")
  box = @tab.bounding_box(words)
  expect @has_on_screen(box) and @has_on_screen(@tab.bounding_box(css(hint_button)))
  lines = @tab.bounding_boxes(css(".hint p, .standing"))
  expect lines[0].y >= box.y
  if lines.all(line => is_inside(line, box)) { return }

  // There's room for three lines at once.
  expect box.height >= 48.0
  @tab.scroll_by(words, 0.0, 2000.0)
  wait(1s)
  last = @tab.bounding_box(css(".hint p:last-child"))
  expect last.y + last.height <= box.y + box.height + 1.0 and @tab.bounding_box(words) == box
}

fn Phone.follow_hints(self, presses: Int) {
  for _ in 0..presses {
    if @tab.is_disabled(css(hint_button)) { return }
    @press(css(hint_button))
    @expect_readable_words()
    @expect_readable_names()
  }
}

test "at any level and size, each press of the hint's button shows its words and the whole ring" {
  set_time_limit(120s)
  phone = open_phone("{each(Level.all).name}-2", each(sizes))

  // The first hint is then about a mistake, or else there's one fewer to give.
  phone.tab.press_in(css(".wrestler:nth-child(1 of .wrestler:not(:has(.named)))"), "1")
  phone.follow_hints(8)
}

test "hints can be read all the way through the largest ring on the smallest phone, with stars" {
  set_time_limit(300s)
  phone = Phone { tab: open_with_stars(99), width: 360, height: 640 }
  phone.tab.resize(phone.width, phone.height)
  phone.follow_hints(1000)
  wait(10s)
  expect phone.tab.is_visible("¡Bravo! You’ve solved it.")
  phone.press("Watch again")
}

test "a hint brings the ring back if the player has scrolled down the page" {
  phone = open_phone("title_night-3", (360, 640))
  phone.tab.scroll_by(css("#arena"), 0.0, 2000.0)
  wait(1s)
  expect not phone.has_on_screen(phone.tab.bounding_box(css("#wrestler-0")))
  phone.tab.click("Hint")
  phone.expect_whole_ring()
  phone.expect_readable_words()
}

test "at any size, every entry and move can be pressed with the whole ring in view" {
  set_time_limit(120s)
  phone = open_phone("title_night-3", each(sizes))
  phone.reach(css("#wrestler-36"))
  for move in Move.all {
    for target in ["Cross out {move.title}", "{move.title}", "Erase"] { phone.reach(target) }
  }

  // This makes some rows red, and as long as they can be.
  for pairing in pairings {
    entry = css("#entry-{pairing.first.name}-{pairing.second.name}")
    if not phone.tab.is_disabled(entry) { phone.reach(entry) }
  }

  expect phone.tab.is_visible("10 of 10") and phone.tab.count(css("li.broken")) == 4
  card = phone.tab.bounding_box(css(".chart-card"))
  expect phone.tab.bounding_boxes(css(".chart-card li *")).all(box => is_inside(box, card))
  phone.expect_readable_words()

  // A hint takes none of them out of reach.
  phone.press("Hint")
  for box in phone.tab.bounding_boxes(css(".entry")) {
    expect phone.has_on_screen(box) and box.width >= 24.0
  }
}
