#!/usr/bin/env python3
"""On a phone that's zoomed in, or has a large font, every word can still be read."""
import json
import sys

sys.dont_write_bytecode = True
from lib.chromium import Tab, open_browser
from lib.saves import cloth, saved, weaving

# A window 240 wide is a phone 360 wide at 150%.
SETTINGS = [(240, 16), (360, 24)]

# The font size of a button's words, and whether all that's in it is inside it and in the window.
MEASURE_BUTTON = """words => {
  const button = [...document.querySelectorAll('button')].find(it => it.innerText.includes(words));
  const range = new Range();
  range.selectNodeContents(button);
  const [inner, outer] = [range, button].map(it => it.getBoundingClientRect());
  const panel = button.closest('.panel').getBoundingClientRect();
  const fits = panel.left <= outer.left && outer.left <= inner.left
    && inner.right <= outer.right && outer.right <= panel.right
    && outer.top <= inner.top && inner.bottom <= outer.bottom;
  return [parseFloat(getComputedStyle(button).fontSize), fits];
}"""


def measure_buttons(tab):
    def measure(labels):
        return {it: tab.run(f"({MEASURE_BUTTON})({json.dumps(it)})") for it in labels}

    tab.open_with()
    buttons = measure(["5 seconds", "10 seconds", "No clock"])
    tab.open_with(**saved(cloth([]), [], "YGGY YGGY", weaving(8, "GYR")))
    buttons |= measure("Gold Green Red Blue Black White Repeat Reverse Recolor".split())
    tab.close()
    return buttons


with open_browser() as browser:
    ordinary = measure_buttons(Tab(browser, width=360))
    for width, font_size in SETTINGS:
        buttons = measure_buttons(Tab(browser, width=width, font_size=font_size))
        spilled = [label for label, (_, fits) in buttons.items() if not fits]
        assert not spilled, f"at {width} wide and size {font_size}, these don't fit: {spilled}"
        for label, (size, _) in buttons.items():
            assert size == ordinary[label][0] * font_size / 16, f"{label} is of size {size}"
