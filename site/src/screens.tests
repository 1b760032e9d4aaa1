// Helpers for page tests that measure what's on a screen. A click scrolls to its target if it has
// to, so these look at where things are before each press as well as after it.
import test_tabs { BoundingBox, BrowserTab, css, open_blank_tab, wait }

// A tab on a touch screen, which may be a phone's, a tablet's or a laptop's.
pub data Screen { tab: BrowserTab, width: Int, height: Int }

pub const hint_button = css(".ringside .primary")
pub const card_switch = css(".ringside .switch")

pub fn open_screen(code: Str, size: (Int, Int)) -> Screen {
  // Buttons are larger on a touch screen.
  tab = open_blank_tab()
  tab.add_touch_screen()
  screen = resized(tab, size)
  tab.visit("/?match={code}")
  tab.store(:local, "muted", "true")
  screen
}

pub fn resized(tab: BrowserTab, size: (Int, Int)) -> Screen {
  tab.resize(size.0, size.1)
  Screen { tab, width: size.0, height: size.1 }
}

pub fn is_inside(inner: BoundingBox, outer: BoundingBox) -> Bool {
  inner.x >= outer.x
    and inner.y >= outer.y
    and inner.x + inner.width <= outer.x + outer.width
    and inner.y + inner.height <= outer.y + outer.height
}

pub fn Screen.shows(self, box: BoundingBox) -> Bool {
  is_inside(box, BoundingBox { x: 0.0, y: 0.0, width: F64(@width), height: F64(@height) })
}

// Every wrestler is on the screen, with no card or button over her.
pub fn Screen.expect_whole_ring(self) {
  wrestlers = @tab.bounding_boxes(css(".wrestler .halo"))
  covers = @tab.bounding_boxes(css("header, .panel, button"))
  expect wrestlers.size == @tab.count(css(".wrestler"))
  for box in wrestlers {
    expect @shows(box) and not covers.any(cover => cover.overlaps(box))
  }
}

// Presses a target that's on the screen with the whole ring, which has to stay there.
pub fn Screen.press(self, target: Str) {
  expect @shows(@tab.bounding_box(target))
  @expect_whole_ring()
  @tab.click(target)
  @expect_whole_ring()
}

// The same, but it first switches a phone's cards if the target is on the other one.
pub fn Screen.reach(self, target: Str) {
  if not @tab.is_visible(target) { @press(card_switch) }
  @press(target)
}

// The box round a line of type is about 1.15 times as high as the type's size.
pub fn Screen.expect_readable_names(self) {
  if @tab.count(css(".name-tag")) == 0 { return }
  numbers = @tab.bounding_boxes(css(".arena .hat text"))
  for name in @tab.bounding_boxes(css(".name-tag text")) { expect name.height >= 11.5 }
  for tag in @tab.bounding_boxes(css(".name-tag")) {
    expect @shows(tag) and not numbers.any(number => number.overlaps(tag))
  }
}

const words_and_buttons = css(".standing, .count, .supposition, .hint .lines, .ringside button")

// The ringside card's words and buttons are on the screen. If a hint is too long for its box, it
// begins at the top, and scrolling just that box reaches its end.
pub fn Screen.expect_readable_words(self) {
  expect @tab.count(css(".standing, .hint .lines")) == 1
  expect @tab.is_visible(hint_button) or @tab.is_visible("Drop")
  for box in @tab.bounding_boxes(words_and_buttons) { expect @shows(box) }

  if @tab.count(css(".hint")) == 0 { return }
  hint = css(".hint .lines")
  box = @tab.bounding_box(hint)
  lines = @tab.bounding_boxes(css(".hint p"))
  expect lines[0].y >= box.y
  if lines.all(line => is_inside(line, box)) { return }

  // There's room for three lines at once.
  expect box.height >= 48.0
  @tab.scroll_by(hint, 0.0, 2000.0)
  wait(1s)
  last = @tab.bounding_box(css(".hint p:last-child"))
  expect last.y + last.height <= box.y + box.height + 1.0 and @tab.bounding_box(hint) == box
}

// The ringside card is on the screen with the whole ring. Its words and buttons are all inside it,
// and none covers another.
pub fn Screen.expect_whole_ringside(self, is_in_trial: Bool = false) {
  @expect_whole_ring()
  card = @tab.bounding_box(css(".ringside"))
  parts = @tab.bounding_boxes(words_and_buttons)
  expect @shows(card)
  if is_in_trial {
    // The standing, the question, four tools, the switch and three ways to end the trial.
    expect parts.size == 10
  } else {
    expect ["Check", "What if", hint_button].all(button => parts.has(@tab.bounding_box(button)))
  }

  for box in parts {
    expect is_inside(box, card) and box.width >= 24.0 and box.height >= 14.0
    expect parts.count(other => other.overlaps(box)) == 1
  }

  for box in @tab.bounding_boxes(css(".ringside button")) { expect box.height >= 24.0 }
}
