#!/usr/bin/env python3
"""Enlarges the browser's font, and expects the words and the buttons to have room."""
from itertools import combinations

from chromium import new_browser

# Layout is rounded to fractions of a pixel.
ROUNDING = 0.1


def overlap(one, other):
    return all(min(one[end], other[end]) - max(one[start], other[start]) > ROUNDING
               for start, end in [(0, 2), (1, 3)])


def expect_room_for_buttons(tab, buttons="button"):
    for left, top, right, bottom in tab.boxes(buttons):
        assert min(right - left, bottom - top) >= 24, "A button is too small."
    for parts in [buttons, f"{buttons} > svg"]:
        for one, other in combinations(tab.boxes(parts), 2):
            assert not overlap(one, other), f"Two of `{parts}` overlap."


def expect_three_lines(tab):
    [(_, top, _, bottom)] = tab.boxes(".hint .lines")
    line = tab.run("parseFloat(getComputedStyle(document.querySelector('.hint p')).lineHeight)")
    assert bottom - top >= 3 * line, "The hint hasn't room for three lines."


for font in [20, 24]:
    with new_browser() as browser:
        tab = browser.open("title_night-3")
        tab.set_screen(360, 740, font)
        tab.click("Hint", "Why?")
        tab.wait_for("Write it in")
        assert tab.run("[...document.querySelectorAll('.hint p')].map(it => it.textContent)") == [
            "Eva beats Vilma, and that’s Volcano against Puma.", "So Volcano beats Puma."]
        expect_three_lines(tab)
        expect_room_for_buttons(tab)
