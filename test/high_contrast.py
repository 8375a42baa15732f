#!/usr/bin/env python3
"""With forced colors on, the page's marks are still drawn."""
import json
import sys

sys.dont_write_bytecode = True
from lib.chromium import Tab, open_browser
from lib.saves import NINE, cloth, saved, weaving
from lib.screens import every_screen


def pixel(tab, x, y):
    return tab.picture(x=int(x), y=int(y), width=1, height=1)


def is_inked(tab, x, y):
    """Forced colors give the whole page one background, which its corner shows."""
    return pixel(tab, x, y) != pixel(tab, 0, 0)


def middle(box):
    return box["x"] + box["width"] / 2, box["y"] + box["height"] / 2


def check_cloth(tab, ordinary):
    for each in (ordinary, tab):
        each.open_with(**saved(cloth(NINE)))
    beads = tab.boxes(".cloth li:nth-child(3) .beads span")
    filled = [is_inked(tab, *middle(bead)) for bead in beads]
    assert filled == [False, True, True, True], f"the beads that are filled: {filled}"

    bars = tab.boxes(".fill")
    assert len(bars) == 8
    assert [bar["width"] for bar in bars] == [bar["width"] for bar in ordinary.boxes(".fill")]
    for bar in bars:
        end, y = bar["x"] + bar["width"], middle(bar)[1]
        inked = [is_inked(tab, x, y) for x in (bar["x"] + 2, end - 2, end + 2)]
        assert inked == [True, True, False], f"a bar's start, its end and beyond: {inked}"


def check_loom_and_review(tab):
    def open_loom(letters):
        tab.open_with(**saved(cloth(NINE[:2]), [], "YKR YKR YKR YKR", weaving(12, letters)))

    open_loom("YKR")
    places = [
        any(is_inked(tab, box["x"] + dx, box["y"] + box["height"] / 2 + 2) for dx in (0, 1))
        for box in tab.boxes("#loom .place")
    ]
    assert places[:9] == [True] * 9 and not places[-1], f"the places that show: {places}"

    open_loom("KR YKR YKR YKR")
    tab.click("Finish the strip", then="Did you notice")
    tab.click("Yes", then="You carried 11 of 12")
    lines = [
        is_inked(tab, middle(box)[0], box["y"] + box["height"] + 2)
        for box in tab.boxes(".ideas li:last-child .so-far > span")
    ]
    assert lines == [True] * 3 + [False] * 9, f"the blocks that have a line: {lines}"


# Finds one of each kind of mark, which is an element with nothing in it, and one of each state
# that an element can be in. Each comes with a way to switch it off, and on again.
FIND_MARKS = """{
  const states = ['.beads .carried', '.source', '.earlier', '.spent', '.error', '.grouped'];
  window.marks = {};
  const top = document.querySelector('dialog[open]') ?? document.querySelector('main');
  for (const it of top.querySelectorAll(':not(svg, svg *)')) {
    if (!it.checkVisibility({visibilityProperty: true})) continue;
    const name = `${it.parentElement.classList[0] ?? ''} > ${it.classList[0] ?? it.localName}`;
    const add = (state, toggle) => marks[name + state] ??= {it, toggle};
    if (it.matches(':empty')) add('', () => it.style.opacity = it.style.opacity ? '' : 0);
    if (it.ariaPressed == 'true') add(', pressed', () => it.ariaPressed = it.ariaPressed != 'true');
    for (const state of states.filter(state => it.matches(state))) {
      add(`, ${state}`, () => it.classList.toggle(state.split('.').pop()));
    }
  }
  document.activeElement.blur();
  Object.keys(marks)
}"""


def makes_a_difference(tab, name):
    mark = f"marks[{json.dumps(name)}]"
    box = tab.run(
        f"{{ const {{x, y, width, height}} = {mark}.it.getBoundingClientRect();"
        " ({x: x + scrollX, y: y + scrollY, width: width + 1, height: height + 16}) }"
    )
    pictures = []
    for _ in range(2):
        pictures.append(tab.picture(**box))
        tab.run(f"{mark}.toggle()")
    return pictures[0] != pictures[1]


def marks_that_show(tab):
    shown = set()
    for _ in every_screen(tab):
        names = set(tab.run(FIND_MARKS)) - shown
        shown |= {name for name in sorted(names) if makes_a_difference(tab, name)}
    tab.close()
    return shown


with open_browser() as browser:
    # Whatever mark or state can be seen in ordinary colors can be seen in forced ones.
    expected = marks_that_show(Tab(browser, height=1500))
    assert len(expected) >= 12, expected
    for theme in ("light", "dark"):
        missing = expected - marks_that_show(Tab(browser, height=1500, theme=theme, forced=True))
        assert not missing, f"in a {theme} theme, these can't be seen: {sorted(missing)}"

    for theme in ("light", "dark"):
        ordinary = Tab(browser, height=1500, theme=theme)
        tab = Tab(browser, height=1500, theme=theme, forced=True)
        check_cloth(tab, ordinary)
        ordinary.close()
        check_loom_and_review(tab)
        tab.close()
