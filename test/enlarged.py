#!/usr/bin/env python3
"""On a phone that's zoomed in, or has a large font, every word can still be read."""
import json
import sys

sys.dont_write_bytecode = True
from lib.chromium import Tab, open_browser
from lib.saves import cloth, saved, weaving
from lib.screens import every_screen

# A window 240 wide is a phone 360 wide at 150%.
SETTINGS = [(240, 16), (360, 24)]

# The font size of a button's words, and whether all that's in it is inside it and in the window.
MEASURE_BUTTON = """words => {
  const button = [...document.querySelectorAll('button')].find(it => it.innerText.includes(words));
  const range = new Range();
  range.selectNodeContents(button);
  const [inner, outer] = [range, button].map(it => it.getBoundingClientRect());
  const panel = button.closest('.panel').getBoundingClientRect();
  const fits = panel.left <= outer.left && outer.left <= inner.left
    && inner.right <= outer.right && outer.right <= panel.right
    && outer.top <= inner.top && inner.bottom <= outer.bottom;
  return [parseFloat(getComputedStyle(button).fontSize), fits];
}"""


def measure_buttons(tab):
    def measure(labels):
        return {it: tab.run(f"({MEASURE_BUTTON})({json.dumps(it)})") for it in labels}

    tab.open_with()
    buttons = measure(["5 seconds", "10 seconds", "No clock"])
    tab.open_with(**saved(cloth([]), [], "YGGY YGGY", weaving(8, "GYR")))
    buttons |= measure("Gold Green Red Blue Black White Repeat Reverse Recolor".split())
    tab.close()
    return buttons


# Gives the font size of each text on the screen, and all that's wrong with how its words lie.
READ_SCREEN = r"""{
  const top = document.querySelector('dialog[open]') ?? document.querySelector('main');
  const [words, sizes, faults] = [[], {}, new Set()];
  const sticksOut = (box, holder) => {
    const {left, right, top, bottom} = holder.getBoundingClientRect();
    const scrolls = getComputedStyle(holder).overflowY == 'auto';
    return box.left < left - 0.5 || box.right > right + 0.5
      || !scrolls && (box.top < top - 0.5 || box.bottom > bottom + 0.5);
  };
  const checkHolders = (name, box, element) => {
    for (let it = element; it != top.parentElement; it = it.parentElement) {
      const holds = it.matches('button, main, figure, .cover')
        || getComputedStyle(it).overflow != 'visible';
      if (holds && sticksOut(box, it)) faults.add(`${name} sticks out of its ${it.localName}`);
    }
  };

  for (const walker = document.createTreeWalker(top, NodeFilter.SHOW_TEXT); walker.nextNode();) {
    const [text, parent] = [walker.currentNode, walker.currentNode.parentElement];
    if (!parent.checkVisibility({visibilityProperty: true}) || parent.closest('.sr-only')) continue;
    const size = sizes[text.data] = parseFloat(getComputedStyle(parent).fontSize);
    for (const match of text.data.matchAll(/[^\s…]+/g)) {
      const range = new Range();
      range.setStart(text, match.index);
      range.setEnd(text, match.index + match[0].length);
      if (range.getClientRects().length > 1) faults.add(`${match[0]} is broken across lines`);

      // A font's box is taller than its letters.
      const {x, y, width, height} = range.getBoundingClientRect();
      const box = new DOMRect(x, y + (height - size) / 2, width, size);
      checkHolders(match[0], box, parent);
      words.push([match[0], box]);
    }
  }

  const pictures = [...top.querySelectorAll('svg:not(#courtyard)')]
    .map(it => ['a picture', it.getBoundingClientRect(), it]);
  for (const [name, box, it] of pictures) if (box.width && it.closest('button')) checkHolders(name, box, it);
  for (const [i, [word, one]] of words.entries()) {
    for (const [name, other] of [...words.slice(0, i), ...pictures]) {
      const across = Math.min(one.right, other.right) - Math.max(one.left, other.left);
      const down = Math.min(one.bottom, other.bottom) - Math.max(one.top, other.top);
      if (across > 0.5 && down > 0.5) faults.add(`${word} overlaps ${name}`);
    }
  }

  for (const it of [document.documentElement, top]) {
    if (it.scrollWidth > it.clientWidth) faults.add('it scrolls sideways');
  }
  [sizes, [...faults]]
}"""


def read_screens(browser, width, font_size):
    tab = Tab(browser, width=width, font_size=font_size)
    sizes, faults = {}, []
    for screen in every_screen(tab):
        its_sizes, its_faults = tab.run(READ_SCREEN)
        sizes |= {(screen, text): size / font_size for text, size in its_sizes.items()}
        faults += [f"{screen}: {fault}" for fault in its_faults]
    tab.close()
    assert not faults, f"at {width} wide and size {font_size}:\n" + "\n".join(faults)
    return sizes


with open_browser() as browser:
    # The wider windows are the narrowest of each other layout.
    zoomed, large, *_ = [
        read_screens(browser, width, font_size)
        for width, font_size in [*SETTINGS, (320, 16), (360, 16), (700, 24), (1050, 24), (1290, 24)]
    ]
    too_small = [text for text in zoomed if large[text] < zoomed[text] - 0.01]
    assert not too_small, f"these don't follow the browser's font size: {too_small}"

    ordinary = measure_buttons(Tab(browser, width=360))
    for width, font_size in SETTINGS:
        buttons = measure_buttons(Tab(browser, width=width, font_size=font_size))
        spilled = [label for label, (_, fits) in buttons.items() if not fits]
        assert not spilled, f"at {width} wide and size {font_size}, these don't fit: {spilled}"
        for label, (size, _) in buttons.items():
            assert size == ordinary[label][0] * font_size / 16, f"{label} is of size {size}"
