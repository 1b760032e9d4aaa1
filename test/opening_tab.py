#!/usr/bin/env python3
"""Writes in one tab while another is loading, and expects what was written to stay."""
import time

from chromium import control, new_browser


def press_while_opening(browser, tab, key, match, delay):
    """Returns the other tab, once it has had time to save whatever it will."""
    other = browser.open(match, background=True)
    time.sleep(delay)
    tab.press(key)
    other.wait_for("Hint")
    time.sleep(1)
    return other


for delay in [0.1, 0.2, 0.3]:
    with new_browser() as browser:
        tab = browser.open("undercard-1")
        tab.click("Marta: no move yet", "Puma", "Carmen: no move yet")
        press_while_opening(browser, tab, "2", "title_night-3", delay)
        tab.wait_for("Carmen: Puma", "Marta: Puma")
        tab.click("Undo")
        tab.wait_for("Carmen: no move yet", "Marta: Puma")
        tab.click("Redo")
        tab.reload()
        tab.wait_for("Carmen: Puma", "Marta: Puma")

# A match's first mark, with another match opening or the same one.
for match in ["title_night-3", "undercard-1"]:
    with new_browser() as browser:
        tab = browser.open("undercard-1")
        tab.click("Carmen: no move yet")
        other = press_while_opening(browser, tab, "2", match, 0.2)
        if match == "undercard-1":
            other.wait_for("Carmen: Puma")
        tab.reload()
        tab.wait_for("Carmen: Puma")

# The press that solves a ring.
with new_browser() as browser:
    tab = browser.open("warm_up-1")
    tab.click("Rosa: no move yet, 0 wins", "Lightning", "Juana: no move yet", "Condor",
              "Condor or Twister?", "Twister or Volcano?")
    for first, second in [("Condor", "Puma"), ("Condor", "Volcano"), ("Puma", "Lightning"),
                          ("Puma", "Volcano"), ("Lightning", "Twister")]:
        tab.click(f"{first} or {second}?", f"{first} beats {second}")
    tab.click("Elena: no move yet, 2 wins")
    other = press_while_opening(browser, tab, "1", "title_night-7783", 0.2)
    for shown in [tab, other]:
        shown.wait_for("Warm-up ★1")
    for shown in [tab, other]:
        shown.reload()
        shown.wait_for("Warm-up ★1")
    assert tab.run(f"{control('Next ring')} != null"), "The ring isn't solved."
