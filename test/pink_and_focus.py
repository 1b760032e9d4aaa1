#!/usr/bin/env python3
"""Counts the colors on the screen, and expects a hint's pink and the focus to show together."""
from chromium import new_browser

PINK, GOLD, WHITE = [255, 143, 220], [255, 215, 102], [255, 255, 255]

# A ring that can be seen has more pixels of its color than this.
RING = 100


def count_pixels(tab, selector, *colors):
    """How many pixels there are of each color, on and just around an element."""
    [(left, top, right, bottom)] = tab.boxes(selector)
    clip = {"x": left - 8, "y": top - 8, "width": right - left + 16, "height": bottom - top + 16}
    png = tab.call("Page.captureScreenshot", clip={**clip, "scale": 2})["data"]
    return tab.run(f"""(async () => {{
      const picture = await createImageBitmap(new Blob([Uint8Array.from(atob("{png}"), it => it.charCodeAt())]))
      const pen = new OffscreenCanvas(picture.width, picture.height).getContext("2d")
      pen.drawImage(picture, 0, 0)
      const bytes = pen.getImageData(0, 0, picture.width, picture.height).data
      return {list(colors)}.map(color => bytes.filter((_, at) =>
        at % 4 == 0 && color.every((part, i) => Math.abs(bytes[at + i] - part) < 8)).length)
    }})()""")


def focus(tab, selector):
    tab.run(f"document.querySelector('{selector}').focus()")


with new_browser() as browser:
    tab = browser.open("title_night-3")
    tab.set_screen(1280, 800, has_touch=False)
    tab.wait_for("Puma or Volcano?")
    entry = "#entry-puma-volcano"
    focus(tab, entry)
    tab.press("Enter", "h")
    tab.wait_for("Erase it")
    assert "The arrow between Puma and Volcano isn’t right." in tab.run("document.body.innerText")
    pink, gold = count_pixels(tab, entry, PINK, GOLD)
    assert pink > RING and gold > RING, f"There are {pink} pink pixels, and {gold} gold."
    tab.click("Close the hint")
    focus(tab, entry)
    pink, gold = count_pixels(tab, entry, PINK, GOLD)
    assert pink == 0 and gold > RING, f"There are {pink} pink pixels, and {gold} gold."

    # Whatever a hint marks keeps its pink under the focus, and the focus shows as well.
    tab = browser.open("undercard-1")
    tab.set_screen(1280, 800, has_touch=False)
    tab.wait_for("Hint")
    tried = set()
    while not tab.is_solved():
        marked = tab.run("[...document.querySelectorAll('.marked[tabindex]')].map(it => '#' + it.id)")
        for button in sorted(set(marked) - tried):
            color = GOLD if button.startswith("#entry") else WHITE
            tab.run("document.activeElement.blur()")
            pink, unfocused = count_pixels(tab, f"{button} :is(.reach, .halo)", PINK, color)
            focus(tab, button)
            left, focused = count_pixels(tab, f"{button} :is(.reach, .halo)", PINK, color)
            assert pink > RING and left > 0.9 * pink, f"The focus hides the pink on {button}."
            assert focused > unfocused + RING, f"The pink hides the focus on {button}."
            tried.add(button)
        tab.press("h")

    # That's each entry that isn't given, and most of the wrestlers.
    assert sum(button.startswith("#entry") for button in tried) == 8 and len(tried) > 20
