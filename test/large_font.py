#!/usr/bin/env python3
"""Enlarges the browser's font, and expects the words and the buttons to have room."""
from itertools import combinations

from chromium import new_browser

# Layout is rounded to fractions of a pixel.
ROUNDING = 0.1


def overlap(one, other):
    return all(min(one[end], other[end]) - max(one[start], other[start]) > ROUNDING
               for start, end in [(0, 2), (1, 3)])


def expect_room_for_buttons(tab, buttons="button"):
    for left, top, right, bottom in tab.boxes(buttons):
        assert min(right - left, bottom - top) >= 24, "A button is too small."
    for parts in [buttons, f"{buttons} > svg"]:
        for one, other in combinations(tab.boxes(parts), 2):
            assert not overlap(one, other), f"Two of `{parts}` overlap."


def expect_three_lines(tab):
    [(_, top, _, bottom)] = tab.boxes(".hint .lines")
    line = tab.run("parseFloat(getComputedStyle(document.querySelector('.hint p')).lineHeight)")
    assert bottom - top >= 3 * line, "The hint hasn't room for three lines."


def is_inside(inner, outer):
    return all(inner[start] >= outer[start] - 1 and inner[end] <= outer[end] + 1
               for start, end in [(0, 2), (1, 3)])


# Finds the buttons and cards whose contents are wider than they are.
SPILLING = """[...document.querySelectorAll('html, button, .panel, .levels, dialog')]
    .filter(it => it.scrollWidth > it.clientWidth + 1).map(it => it.textContent.slice(0, 40))"""

SCREENS = [(320, 568), (344, 882), (360, 640), (360, 740), (390, 800), (412, 915), (540, 720),
           (640, 360), (844, 390), (768, 1024), (820, 1100), (960, 1024)]


def on_every_screen(tab, ask=None, buttons="button"):
    """Measures what the tab shows, after pressing the keys that ask for some words."""
    for font in [17, 18, 20, 22, 24]:
        for width, height in SCREENS:
            tab.set_screen(width, height, font)
            try:
                expect_room_for_buttons(tab, buttons)
                assert not (spilling := tab.run(SPILLING)), f"These spill: {spilling}"
                for left, top, right, bottom in tab.boxes(f"{buttons}, .wrestler .halo, .entry .reach"):
                    assert 0 <= left and right <= width, "A button is off the side."
                    assert min(right - left, bottom - top) >= 24, "A drawn button is too small."
                if ask:
                    tab.run("scrollTo(0, 0)")
                    tab.press(*ask)
                    expect_words_in_view(tab, width, height)
                    expect_room_for_buttons(tab)
            except AssertionError as error:
                raise AssertionError(f"At {width} by {height} and {font} pixels: {error}")


def expect_words_in_view(tab, width, height):
    tab.run("new Promise(requestAnimationFrame)")
    [words] = tab.boxes(".count, .supposition, .hint .lines")
    assert is_inside(words, (0, 0, width, height)), "The words are off the screen."
    assert not any(overlap(words, it) for it in tab.boxes("button")), "A button is on the words."
    if not all(is_inside(line, words) for line in tab.boxes(".hint p")):
        expect_three_lines(tab)
    if width >= 768 and height >= 1024:
        for box in tab.boxes(".wrestler .halo, .ringside button"):
            assert is_inside(box, (0, 0, width, height)), "A tablet's ring is off the screen."


for font in [20, 24]:
    with new_browser() as browser:
        tab = browser.open("title_night-3")
        tab.set_screen(360, 740, font)
        tab.click("Hint", "Why?")
        tab.wait_for("Write it in")
        assert tab.run("[...document.querySelectorAll('.hint p')].map(it => it.textContent)") == [
            "Eva beats Vilma, and that’s Volcano against Puma.", "So Volcano beats Puma."]
        expect_three_lines(tab)
        expect_room_for_buttons(tab)

with new_browser() as browser:
    tab = browser.open("warm_up-1")
    tab.solve_by_hints()
    tab.click("Skip to the end")
    on_every_screen(tab)
    tab.click("Start over")
    tab.wait_for("Keep my work")
    on_every_screen(tab, buttons="dialog button")
    tab.click("Keep my work", "How to play")
    tab.wait_for("Back to the ring")
    on_every_screen(tab, buttons="dialog button")

    tab = browser.open("title_night-9999")
    tab.wait_for("Hint")
    on_every_screen(tab, ask="chh")

    # These arrows turn rows of the chart red, which makes them and the standing as long as can be.
    tab.set_screen(360, 740)
    tab.run("document.querySelectorAll('.entry').forEach(it =>"
            " it.dispatchEvent(new MouseEvent('click', { bubbles: true })))")
    if not tab.boxes(".chart-card"):
        tab.click("Chart")
    on_every_screen(tab, ask="c")
    tab.press("i", "ArrowLeft", "q")
    on_every_screen(tab, ask="i")
