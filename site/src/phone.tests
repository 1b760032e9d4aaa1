// Plays on a phone that's held upright. A click scrolls to its target if it has to, so these tests
// look at where things are before each press as well as after it.
import test_tabs { BoundingBox, BrowserTab, css }
import ./playing { label_of, open_match }

with test_tabs

data Phone { tab: BrowserTab, width: Int, height: Int }

fn open_phone(code: Str, size: (Int, Int)) -> Phone {
  tab = open_match(code)
  tab.resize(size.0, size.1)
  Phone { tab, width: size.0, height: size.1 }
}

fn is_inside(inner: BoundingBox, outer: BoundingBox) -> Bool {
  inner.x >= outer.x
    and inner.y >= outer.y
    and inner.x + inner.width <= outer.x + outer.width
    and inner.y + inner.height <= outer.y + outer.height
}

fn Phone.has_on_screen(self, box: BoundingBox) -> Bool {
  is_inside(box, BoundingBox { x: 0.0, y: 0.0, width: F64(@width), height: F64(@height) })
}

// Every wrestler is on the screen, with no card or button over her.
fn Phone.expect_whole_ring(self) {
  wrestlers = @tab.bounding_boxes(css(".wrestler .halo"))
  covers = @tab.bounding_boxes(css("header, .panel, button"))
  expect wrestlers.size == @tab.count(css(".wrestler"))
  for box in wrestlers {
    expect @has_on_screen(box) and not covers.any(cover => cover.overlaps(box))
  }
}

fn Phone.press(self, target: Str) {
  expect @has_on_screen(@tab.bounding_box(target))
  @expect_whole_ring()
  @tab.click(target)
  @expect_whole_ring()
}

// Makes the one press that's allowed, if the target is on the other card.
fn Phone.reach(self, target: Str) {
  if not @tab.is_visible(target) { @press(css(".ringside .switch")) }
  @press(target)
}

// The box round a line of type is about 1.15 times as high as the type's size.
fn Phone.expect_readable_names(self) {
  numbers = @tab.bounding_boxes(css(".arena .hat text"))
  for name in @tab.bounding_boxes(css(".name-tag text")) { expect name.height >= 11.5 }
  for tag in @tab.bounding_boxes(css(".name-tag")) {
    expect @has_on_screen(tag) and not numbers.any(number => number.overlaps(tag))
  }
}

const ticket_sizes = [(390, 800), (360, 640)]

test "a hint on the largest ring can be read with its button and every wrestler" {
  set_time_limit(120s)
  phone = open_phone("title_night-3", each(ticket_sizes))
  for (press, next) in [("Hint", "Why?"), ("Why?", "Write it in")] {
    phone.press(press)
    expect phone.has_on_screen(phone.tab.bounding_box(next))
    box = phone.tab.bounding_box(css(".hint .lines"))
    expect phone.has_on_screen(box)
    expect phone.tab.bounding_boxes(css(".hint p")).all(line => is_inside(line, box))
  }
}

test "the names in a hint on the largest ring can be read, and so can their hats" {
  set_time_limit(120s)
  phone = open_phone("title_night-3", each(ticket_sizes))
  for press in ["Hint", "Why?"] {
    phone.tab.click(press)
    expect phone.tab.texts(css(".name-tag")) == ["Vilma", "Eva"]
    expect phone.tab.texts(css(".wrestler.marked .hat text")) == ["3", "4"]
    phone.expect_readable_names()
  }
}

test "an arrow is set and a move crossed out with all of the largest ring in view" {
  set_time_limit(120s)
  phone = open_phone("title_night-3", each(ticket_sizes))
  for target in ["Puma or Volcano?", "Puma beats Volcano"] { phone.reach(target) }
  expect phone.tab.is_visible("Volcano beats Puma")
  for target in [css("#wrestler-0"), "Cross out Condor"] { phone.reach(target) }
  expect label_of(phone.tab, 0) == "Rosa: Puma, Lightning, Twister or Volcano, 3 wins"
}
