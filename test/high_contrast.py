#!/usr/bin/env python3
"""With forced colors on, the page's marks are still drawn."""
import sys

sys.dont_write_bytecode = True
from lib.chromium import Tab, open_browser
from lib.saves import NINE, cloth, saved, weaving


def pixel(tab, x, y):
    return tab.picture(x=int(x), y=int(y), width=1, height=1)


def is_inked(tab, x, y):
    """Forced colors give the whole page one background, which its corner shows."""
    return pixel(tab, x, y) != pixel(tab, 0, 0)


def middle(box):
    return box["x"] + box["width"] / 2, box["y"] + box["height"] / 2


def check_cloth(tab, ordinary):
    for each in (ordinary, tab):
        each.open_with(**saved(cloth(NINE)))
    beads = tab.boxes(".cloth li:nth-child(3) .beads span")
    filled = [is_inked(tab, *middle(bead)) for bead in beads]
    assert filled == [False, True, True, True], f"the beads that are filled: {filled}"

    bars = tab.boxes(".fill")
    assert len(bars) == 8
    assert [bar["width"] for bar in bars] == [bar["width"] for bar in ordinary.boxes(".fill")]
    for bar in bars:
        end, y = bar["x"] + bar["width"], middle(bar)[1]
        inked = [is_inked(tab, x, y) for x in (bar["x"] + 2, end - 2, end + 2)]
        assert inked == [True, True, False], f"a bar's start, its end and beyond: {inked}"


def check_loom_and_review(tab):
    def open_loom(letters):
        tab.open_with(**saved(cloth(NINE[:2]), [], "YKR YKR YKR YKR", weaving(12, letters)))

    open_loom("YKR")
    places = [
        any(is_inked(tab, box["x"] + dx, box["y"] + box["height"] / 2 + 2) for dx in (0, 1))
        for box in tab.boxes("#loom .place")
    ]
    assert places[:9] == [True] * 9 and not places[-1], f"the places that show: {places}"

    open_loom("KR YKR YKR YKR")
    tab.click("Finish the strip", then="Did you notice")
    tab.click("Yes", then="You carried 11 of 12")
    lines = [
        is_inked(tab, middle(box)[0], box["y"] + box["height"] + 2)
        for box in tab.boxes(".ideas li:last-child .so-far > span")
    ]
    assert lines == [True] * 3 + [False] * 9, f"the blocks that have a line: {lines}"


with open_browser() as browser:
    for theme in ("light", "dark"):
        ordinary = Tab(browser, theme=theme)
        tab = Tab(browser, theme=theme, forced=True)
        check_cloth(tab, ordinary)
        ordinary.close()
        check_loom_and_review(tab)
        tab.close()
