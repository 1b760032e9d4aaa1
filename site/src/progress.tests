// The save, both by itself and as saves.stet keeps it in the browser.
import random { Rng }
import test_tabs { BrowserTab, TabStorageArea, css, open_blank_tab, open_tab, wait }
import ./chart { pairings }
import ./playing {
  entry, give, is_wave_over, label_of, open_match, open_undercard, pick, press_anything,
  question_of, sheet_of, solve_by_hints,
}

test "progress reads back as it was written" (progress: Progress) {
  expect json.decode<Progress>(json.encode(progress)) == progress
}

test "moves, pencil marks and the chart are there on the next visit" with test_tabs {
  tab = open_undercard()
  give(tab, 4, "Puma")
  pick(tab, 8)
  tab.click("Cross out Puma")
  tab.click("Condor or Twister?")
  tab.click("Puma or Twister?")
  tab.click("Undo")
  tab.close()

  later = open_tab("/")
  expect label_of(later, 4) == "Carmen: Puma"
  expect label_of(later, 8) == "Marta: Condor, Lightning, Twister or Volcano"
  expect later.is_visible("Condor beats Twister") and later.is_visible("Puma or Twister?")
}

// Players' browsers hold saves like this one, from when the page first came out.
const first_save: Str = embed "golden/progress.json"

fn open_with(save: Str) -> BrowserTab {
  tab = open_blank_tab()
  tab.store(:local, "progress", save)
  tab.visit("/")
  tab
}

test "a save from the first version comes back" with test_tabs {
  tab = open_with(first_save)
  expect tab.address() == "/?match=title_night-1" and tab.texts(css(".levels small")) == ["★1"]
  expect label_of(tab, 36) == "Paola: Puma, 0 wins"
  expect label_of(tab, 20) == "Noelia: Puma, Lightning, Twister or Volcano, 0 wins"
  expect tab.is_visible("Condor beats Twister") and question_of(tab) is none
  tab.click("Warm-up ★1")
  expect tab.is_visible("No. 2")
  tab.click("Previous match")
  expect is_wave_over(tab)
}

test "new work is added to a save from the first version, and isn't undone by it" with test_tabs {
  tab = open_with(first_save)
  pick(tab, 36)
  tab.click("Erase")
  tab.reload()
  for shown in [tab, after_a_crash(tab)] {
    expect label_of(shown, 36) == "Paola: no move yet, 0 wins"
    expect shown.is_visible("Condor beats Twister") and shown.texts(css(".levels small")) == ["★1"]
  }
}

// This one is from when the bookmarks were saved with the work.
const save_with_trial: Str = embed "golden/with_trial.json"

test "a save with its bookmarks inside comes back with them, its work, its trial and its star"
    with test_tabs {
  tab = open_tab("/")
  tab.store(:unsent, "progress", save_with_trial)
  tab.store(:unsent, "bookmarks", none)
  tab.visit("/")
  expect label_of(tab, 4) == "Carmen: Puma" and question_of(tab) == "What if Marta uses Twister?"
  tab.reload()
  tab.click("Warm-up ★1")
  expect tab.is_visible("No. 2")
  tab.click("Previous match")
  expect is_wave_over(tab)
}

test "saved notes that change what's given are left out, and the other matches are kept"
    with test_tabs {
  // In turn, Juana isn't a Puma, Paola has no move left, and Lightning may beat Twister.
  (good, bad) = each(
    (`[{"bits":31},{"bits":2}`, `[{"bits":31},{"bits":4}`),
    (`{"bits":2}],"victims":[{"bits":30}`, `{"bits":0}],"victims":[{"bits":30}`),
    (`{"bits":19}`, `{"bits":27}`),
  )

  tab = open_with(first_save.replace(good, bad))
  expect tab.is_visible("27 wrestlers and 9 arrows of the chart to go.")
  expect label_of(tab, 1) == "Juana: Puma (given)"
  tab.visit("/?match=warm_up-1")
  expect is_wave_over(tab)
}

test "work at every level comes back after a reload" with test_tabs {
  billing = Billing { level: each(Level.all), number: 9999 }
  puzzle = set_puzzle(billing)
  unnamed = puzzle.ring.wrestlers().filter(wrestler => not puzzle.is_named(wrestler))
  [first, .., last] = unnamed else panic("every level has wrestlers to fill in")
  tab = open_match(billing.code())
  give(tab, first, "Volcano")
  pick(tab, last)
  tab.click("Cross out Condor")
  tab.reload()
  expect tab.count(css("#wrestler-{first} .figure.move-volcano")) == 1
  expect label_of(tab, last).contains(": Puma, Lightning, Twister or Volcano")
}

test "the game can be played when what was saved is damaged, or nothing can be saved"
    with test_tabs {
  tab = open_undercard()
  for area in [TabStorageArea.local, :unsent] { tab.store(area, "progress", `{"recent": 7}`) }
  tab.store(:unsent, "bookmarks", `{"recent": 7}`)
  tab.reload()
  tab.set_storage_full(true)
  give(tab, 4, "Puma")
  expect label_of(tab, 4) == "Carmen: Puma"
}

test "work that can't be saved is still there until the page is closed" with test_tabs {
  tab = open_match("undercard-1")
  tab.set_storage_full(true)
  give(tab, 4, "Puma")
  for level in ["Warm-up", "Undercard"] { tab.click(level) }
  expect label_of(tab, 4) == "Carmen: Puma"
  expect tab.has_text(css("[role=alert]"), "couldn't be saved")
}

test "a tab that opens leaves work alone that another couldn't save" with test_tabs {
  tab = open_match("undercard-1")
  give(tab, 8, "Puma")
  tab.set_storage_full(true)
  give(tab, 4, "Puma")
  tab.set_storage_full(false)
  _ = open_match("warm_up-1")
  wait(1s)
  expect label_of(tab, 4) == "Carmen: Puma" and tab.is_enabled("Undo")
}

// A killed browser may have lost the last minute of any other area.
fn after_a_crash(tab: BrowserTab) -> BrowserTab {
  survivor = open_tab("/", browser: "after a crash")
  for key in tab.stored_keys(:unsent) { survivor.store(:unsent, key, tab.stored(:unsent, key)) }
  survivor.visit("/")
  survivor
}

test "whatever the player has done is in the storage that outlasts a crash" with test_tabs {
  set_time_limit(120s)
  tab = open_match("warm_up-1")
  solve_by_hints(tab)
  tab.click("Undercard")
  var rng = random.new(each(1..=4))
  for _ in 0..30 { press_anything(tab, edit rng) }

  survivor = after_a_crash(tab)
  expect survivor.address() == tab.address()
  expect survivor.texts(css(".levels button")) == tab.texts(css(".levels button"))
  for code in ["warm_up-1", "undercard-1", "undercard-2"] {
    for shown in [tab, survivor] { shown.visit("/?match={code}") }
    expect sheet_of(survivor) == sheet_of(tab)
  }
}

// Presses any key that writes, on any wrestler or entry of the largest ring.
fn write_anything(tab: BrowserTab, edit rng: Rng) {
  if rng.below(4) == 0 {
    pairing = pairings[rng.below(pairings.size)]
    return tab.press_in(entry(pairing.first, pairing.second), "enter")
  }

  keys = "1 2 3 4 5 q w e r t backspace".words().list()
  tab.press_in(css("#wrestler-{rng.below(37)}"), keys[rng.below(keys.size)])
}

test "whatever two tabs write in a trial, it outlasts a crash, and Drop gives back its sheet"
    with test_tabs {
  set_time_limit(120s)
  tabs = [open_match("title_night-3"), open_match("title_night-3")]
  var rng = random.new(each(1..=2))
  for _ in 0..20 { write_anything(tabs[0], edit rng) }
  firm = sheet_of(tabs[0])
  tabs[0].click("What if")
  for step in 0..40 {
    tab = tabs[rng.below(2)]
    write_anything(tab, edit rng)
    if step % 15 == 0 { tab.reload() }
    wait(100ms)
  }

  survivor = after_a_crash(tabs[0])
  expect sheet_of(survivor) != firm
  for tab in tabs {
    expect sheet_of(tab) == sheet_of(survivor) and question_of(tab) == question_of(survivor)
  }

  for tab in [survivor, tabs[1]] { tab.click("Drop") }
  wait(100ms)
  for tab in [survivor, tabs[0], tabs[1]] { expect sheet_of(tab) == firm }
}

// That takes the site going back to a version from before trials. A tab that's only been left open
// since then can't save at all.
test "a save that has lost its trials leaves the firm sheet" with test_tabs {
  tab = open_match("undercard-1")
  give(tab, 4, "Puma")
  firm = sheet_of(tab)
  tab.click("What if")
  give(tab, 8, "Twister")
  save = tab.stored(:unsent, "progress") else panic("it's been saved")
  tab.store(:unsent, "progress", save.replace(`"trials"`, `"unknown"`))
  wait(1s)
  expect sheet_of(tab) == firm and question_of(tab) is none
}

// Makes one of the presses that write nothing on any match.
fn look_around(tab: BrowserTab, edit rng: Rng) {
  match rng.below(9) {
    0 => tab.reload()
    1 => tab.visit("/")
    2 => tab.visit("/?match={Level.all[rng.below(4)].name}-{1 + rng.below(2)}")
    3 => tab.click(css(".levels button:nth-child({1 + rng.below(4)})"))
    4 => tab.click("Next match")
    5 => for step in ["Next match", "Previous match"] { tab.click(step) }
    6 => {
      tab.click("Next match")
      tab.back()
    }
    7 => pick(tab, rng.below(7))
    else => for key in ["c", "h", "c"] { tab.press(key) }
  }
}

// saves.stet says why this matters.
test "until the player writes something, no tab writes the save, even to put back the same work"
    with test_tabs {
  set_time_limit(300s)
  first = open_with(first_save)
  first.click("Turn sound off")
  first.click("What if")
  give(first, 0, "Puma")

  // The page would leave out the space, so that shows any write.
  save = " " + (first.stored(:unsent, "progress") else panic("it's been saved"))
  first.store(:unsent, "progress", save)
  tabs = [first, open_match("undercard-1")]
  var rng = random.new(each(1..=3))
  for _ in 0..20 {
    expect first.stored(:unsent, "progress") == save
    look_around(tabs[rng.below(2)], edit rng)
    wait(100ms)
  }
}
