#!/usr/bin/env python3
"""Handing a strip in takes two saves, whose order matters only in a real browser."""
import sys

sys.dont_write_bytecode = True
from lib.chromium import Tab, open_browser
from lib.saves import NINE, cloth, saved, weaving

# The most that's ever saved: a full shelf, and the last strip of a cloth on a full loom.
LARGEST = saved(cloth(NINE[:8]), [cloth(NINE)] * 12, "YGRBKWGY", weaving(8, "YGRBKWGY YG"))

FILL_STORAGE = """for (let size = 1 << 22; size >= 1;) {
  try { localStorage.filler = (localStorage.filler ?? '') + 'x'.repeat(size) } catch { size >>= 1 }
}"""


def hand_in(tab):
    tab.click("Finish the strip", then="Did you notice")
    tab.click("Yes", then="You carried 8 of 8")


with open_browser() as browser:
    first = Tab(browser)
    first.open_with(**LARGEST)
    second = Tab(browser)
    second.visit()
    second.wait_for("Weave it from memory")
    hand_in(second)
    first.wait_until("document.body.innerText.includes('Your cloth is finished')")
    said = first.run("document.querySelector('#news').innerText")
    assert said == "This strip was handed in from another tab.", said
    second.close()

    # Storage that's full has room for the strip once its unfinished copy has gone.
    first.open_with(**saved(cloth(NINE[:8]), [], "YGRBKWGY", weaving(8, "YGRBKWGY")))
    first.run(FILL_STORAGE)
    hand_in(first)
    first.visit()
    first.wait_for("Your cloth is finished")
