// Plays on a phone that's held upright.
import test_tabs { css, wait }
import ./chart { Pairing, pairings }
import ./levels { Billing, Level }
import ./moves { Move }
import ./playing {
  award_stars, count_of, cross_out, entry, is_solved, is_wave_over, label_of, question_of,
}
import ./screens { Screen, card_switch, hint_button, is_inside, open_screen, resized }
import ./setter { set_puzzle }
import ./words { name_of }

with test_tabs

// The whole ring, a hint and the buttons have to fit any phone from this size up.
const smallest_phone = (360, 640)

const common_phones = [(390, 800), smallest_phone]

// The last is the widest window that's laid out as a phone.
const extreme_phones = [smallest_phone, (412, 915), (639, 640)]

// A phone's buttons grow at 800 pixels high, so these take in both sides of that.
const every_phone: List<(Int, Int)> = [360, 390, 430, 639].flat_map(width => {
  [640, 667, 720, 799, 800, 860, 1100].map(height => (width, height))
})

test "a hint on the largest ring can be read with its button and every wrestler" {
  set_time_limit(120s)
  phone = open_screen("title_night-3", each(common_phones))
  for (press, next) in [("Hint", "Why?"), ("Why?", "Write it in")] {
    phone.press(press)
    expect phone.shows(phone.tab.bounding_box(next))
    box = phone.tab.bounding_box(css(".hint .lines"))
    expect phone.shows(box)
    expect phone.tab.bounding_boxes(css(".hint p")).all(line => is_inside(line, box))
  }
}

test "the names in a hint on the largest ring can be read, and so can their hats" {
  set_time_limit(120s)
  phone = open_screen("title_night-3", each(common_phones))
  for press in ["Hint", "Why?"] {
    phone.tab.click(press)
    expect phone.tab.texts(css(".name-tag")) == ["Vilma", "Eva"]
    expect phone.tab.texts(css(".wrestler.marked .hat text")) == ["3", "4"]
    phone.expect_readable_names()
  }
}

test "an arrow is set and a move crossed out with all of the largest ring in view" {
  set_time_limit(120s)
  phone = open_screen("title_night-3", each(common_phones))
  for target in ["Puma or Volcano?", "Puma beats Volcano"] { phone.reach(target) }
  expect phone.tab.is_visible("Volcano beats Puma")
  for target in [css("#wrestler-0"), "Cross out Condor"] { phone.reach(target) }
  expect label_of(phone.tab, 0) == "Rosa: Puma, Lightning, Twister or Volcano, 3 wins"
}

fn follow_hints(phone: Screen, presses: Int) {
  for _ in 0..presses {
    if is_solved(phone.tab) { return }
    phone.press(hint_button)
    phone.expect_readable_words()
    phone.expect_readable_names()
  }
}

test "at any level and size, each press of the hint's button shows its words and the whole ring" {
  set_time_limit(120s)
  phone = open_screen("{each(Level.all).name}-2", each(extreme_phones))

  // The first hint is then about a mistake, or else there's one fewer to give.
  phone.tab.press_in(css(".wrestler:nth-child(1 of .wrestler:not(:has(.named)))"), "1")
  follow_hints(phone, 8)
}

test "hints can be read all the way through the largest ring on the smallest phone, with stars" {
  set_time_limit(1200s)
  phone = open_screen("title_night-9999", smallest_phone)
  award_stars(phone.tab, 99)
  follow_hints(phone, 1000)
  wait(10s)
  expect is_wave_over(phone.tab)
  phone.press("Watch again")
}

test "at every size in between, the ring and either card leave three lines for a hint" {
  set_time_limit(600s)
  tab = open_screen("title_night-3", smallest_phone).tab
  for press in ["Hint", "Why?"] { tab.click(press) }
  if each(false, true) { tab.click("Moves") }
  for size in every_phone {
    phone = resized(tab, size)
    phone.expect_whole_ring()
    phone.expect_readable_words()
    phone.expect_readable_names()
    expect tab.bounding_box(css(".hint .lines")).height >= 48.0
  }
}

test "a hint that's too long for its box scrolls there, and the ring stays put" {
  set_time_limit(120s)
  phone = open_screen("title_night-39", smallest_phone)
  for _ in 0..29 { phone.tab.press("h") }
  expect phone.tab.texts(css(".hint p")).join("").size == 380
  phone.expect_readable_words()
  phone.expect_whole_ring()
}

test "a hint brings the ring back if the player has scrolled down the page" {
  set_time_limit(120s)
  phone = open_screen("title_night-3", smallest_phone)
  phone.tab.scroll_by(css("#arena"), 0.0, 2000.0)
  wait(1s)
  expect not phone.shows(phone.tab.bounding_box(css("#wrestler-0")))
  phone.tab.click("Hint")
  phone.expect_whole_ring()
  phone.expect_readable_words()
}

test "at any size, every entry and move can be pressed with the whole ring in view" {
  set_time_limit(120s)
  phone = open_screen("title_night-3", each(extreme_phones))
  phone.reach(css("#wrestler-36"))
  for move in Move.all {
    for target in ["Cross out {move.title}", "{move.title}", "Erase"] { phone.reach(target) }
  }

  // This makes some rows red, and as long as they can be.
  given = Pairing { first: :condor, second: :volcano }
  for pairing in pairings {
    if pairing != given { phone.reach(entry(pairing.first, pairing.second)) }
  }

  expect phone.tab.is_visible("10 of 10") and phone.tab.count(css("li.broken")) == 4
  card = phone.tab.bounding_box(css(".chart-card"))
  expect phone.tab.bounding_boxes(css(".chart-card li *")).all(box => is_inside(box, card))
  phone.expect_readable_words()

  // A hint takes none of them out of reach.
  phone.press("Hint")
  for box in phone.tab.bounding_boxes(css(".entry")) {
    expect phone.shows(box) and box.width >= 24.0
  }
}

test "the card under the ring follows the play, and its switch is red for a row that's hidden" {
  tab = open_screen("undercard-1", smallest_phone).tab
  expect tab.is_visible(css(".move-card")) and not tab.is_visible(css(".chart-card"))
  tab.click("Hint")
  expect tab.is_visible(css(".entry.marked")) and not tab.is_visible(css(".move-card"))
  for other in ["Twister", "Volcano"] { tab.click("Condor or {other}?") }
  expect tab.is_visible(css("li.broken")) and not tab.is_visible(css(".switch.broken"))
  tab.click(css("#wrestler-4"))
  expect tab.is_visible("Cross out Puma") and tab.texts(css(".switch.broken")) == ["Chart"]
  for press in ["Undo", "Chart", "Moves"] { tab.click(press) }
  expect tab.is_visible("Cross out Puma") and not tab.is_visible(css(".switch.broken"))
}

test "a name hides none of her pencil marks, in a hint or in a trial" {
  set_time_limit(120s)
  tab = open_screen("title_night-3", smallest_phone).tab
  tab.click(css("#wrestler-0"))
  hers = set_puzzle(Billing { level: :title_night, number: 3 }).answer.moves[0]
  cross = "Cross out {hers.title}"
  for press in each([cross, "Hint"], ["What if", "{cross}"]) { tab.click(press) }
  name = tab.bounding_box(css(".name-tag"))
  marks = tab.bounding_boxes(css("#wrestler-0 .pencil"))
  expect marks.size == 4 and marks.all(mark => mark.y + mark.height / 2.0 > name.y + name.height)
}

test "a trial is played on the largest ring with its buttons, its question and every wrestler" {
  set_time_limit(120s)
  phone = open_screen("title_night-3", each(common_phones))
  circle = entry(:puma, :volcano)
  for target in ["What if", css("#wrestler-0"), "Cross out Condor", circle, circle] {
    phone.reach(target)
    phone.expect_whole_ringside(is_in_trial: true)
  }

  expect phone.tab.is_visible("Volcano beats Puma (trial)")
  expect question_of(phone.tab) == "What if Rosa uses Puma, Lightning, Twister or Volcano?"
  phone.press("Rule it out")
  expect label_of(phone.tab, 0) == "Rosa: Condor, 3 wins"
    and phone.tab.is_visible("Puma or Volcano?")
}

test "a trial can be started while the longest of a hint's buttons shows" {
  set_time_limit(120s)
  phone = open_screen("title_night-3", smallest_phone)
  for press in ["Hint", "Why?"] { phone.press(press) }
  buttons = phone.tab.bounding_boxes(css(".ringside button"))
  for box in buttons {
    expect box.width >= 30.0 and buttons.count(other => other.overlaps(box)) == 1
  }

  phone.press("What if")
  phone.expect_whole_ringside(is_in_trial: true)
}

test "at every size, the longest question fits with either card, and no square hides a number" {
  set_time_limit(600s)
  tab = open_screen("title_night-1", smallest_phone).tab
  award_stars(tab, 99)
  tab.click("What if")
  cross_out(tab, 18, "Puma")
  expect question_of(tab) == "What if Kantuta uses Condor, Lightning, Twister or Volcano?"
  for wrestler in 0..37 {
    if wrestler != 18 { tab.press_in(css("#wrestler-{wrestler}"), "1") }
  }

  // A square is drawn under its own wrestler, and keeps clear of the others' hats.
  squares = tab.bounding_boxes(css(".arena .trial-square"))
  numbers = tab.bounding_boxes(css(".arena .hat text"))
  expect squares.size == 27 and tab.count(css(".trial-square ~ .stance")) == 27
  for square in squares {
    expect numbers.all(box => is_inside(box, square) or not box.overlaps(square))
  }

  if each(false, true) { tab.click("Chart") }
  for size in every_phone { resized(tab, size).expect_whole_ringside(is_in_trial: true) }
}

test "in a trial, any wrestler's name can be read, and covers no number and no result" {
  set_time_limit(300s)
  phone = open_screen("title_night-1", smallest_phone)
  phone.tab.click("What if")
  puzzle = set_puzzle(Billing { level: :title_night, number: 1 })
  for wrestler in puzzle.ring.wrestlers() {
    if puzzle.is_named(wrestler) { continue }
    phone.tab.press_in(css("#wrestler-{wrestler}"), "1")
    expect phone.tab.texts(css(".name-tag")) == [name_of(wrestler)]
    phone.expect_readable_names()

    // What's drawn later lies on top.
    expect phone.tab.count(css(".name-tag ~ .bout")) == phone.tab.count(css(".bout"))
    phone.tab.press("backspace")
  }
}

test "mistakes are made and counted on the largest ring with every wrestler and button in view" {
  set_time_limit(120s)
  phone = open_screen("title_night-3", each(common_phones))
  for target in [css("#wrestler-0"), "Cross out Twister", "Puma or Volcano?", "Check"] {
    phone.reach(target)
    phone.expect_whole_ringside()
  }

  expect count_of(phone.tab) == "2 mistakes so far."
}

test "at every size, Check fits beside a hint, and its count under the longest standing" {
  set_time_limit(600s)
  tab = open_screen("title_night-3", smallest_phone).tab
  award_stars(tab, 99)
  if each(false, true) {
    for press in ["Hint", "Why?"] { tab.click(press) }
  } else {
    for wrestler in 0..37 { tab.press_in(css("#wrestler-{wrestler}"), "1") }
    tab.click("Check")
    expect tab.has_text(css(".standing"), "can’t be met") and count_of(tab) is not none
  }

  if each(false, true) { tab.click(card_switch) }
  for size in every_phone { resized(tab, size).expect_whole_ringside() }
}

test "Check leaves the card under the ring as it is, so that doesn't say where a mistake is" {
  tab = open_screen("undercard-1", smallest_phone).tab
  for press in ["Chart", "Condor or Puma?", "Moves", "Check"] { tab.click(press) }
  expect count_of(tab) == "1 mistake so far." and tab.is_visible(css(".move-card"))
  for press in ["Undo", css("#wrestler-4"), "Lightning", "Chart", "Check"] { tab.click(press) }
  expect count_of(tab) == "1 mistake so far." and tab.is_visible(css(".chart-card"))
}

test "C brings the ring and the count back if the player has scrolled down the page" {
  set_time_limit(120s)
  phone = open_screen("title_night-3", smallest_phone)
  phone.tab.scroll_by(css("#arena"), 0.0, 2000.0)
  wait(1s)
  expect not phone.shows(phone.tab.bounding_box(css("#wrestler-0")))
  phone.tab.press("c")
  phone.expect_whole_ringside()
}

test "a laptop has both cards, and no switch" {
  tab = open_screen("title_night-3", (1360, 800)).tab
  tab.click("Hint")
  expect tab.is_visible(css(".move-card")) and tab.is_visible(css(".chart-card"))
  expect not tab.is_visible(css(".switch"))
}
