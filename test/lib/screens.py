"""Takes a tab to each screen and dialog in turn."""
from .saves import NINE, PAIRS, STUDYING, cloth, saved, weaving


def every_screen(tab):
    """Yields each one's name while the tab is showing it."""
    tab.stop_clock()
    tab.open_with()
    yield "welcome"
    tab.click("Paired cloth", then="A sample guide")
    yield "sample guide"
    tab.click("Practice at the loom", then="Practice 1 of 3")
    yield "practice"
    if tab.run("document.querySelector('.wide-only').checkVisibility()"):
        tab.click("Keys", then="Keys at the loom")
        yield "keys"

    tab.open_with(chest="{", unfinished="{")
    yield "warnings"

    tab.open_with(**saved(cloth(NINE[:3]), [cloth(NINE), cloth(PAIRS, "paired")]))
    yield "cloth so far, and shelf"
    tab.click("Start over", then="Start over?")
    yield "question about starting over"

    tab.open_with(**saved(cloth(PAIRS[:2], "paired"), [], "YGRB YKRB BRKY BRGY", STUDYING))
    yield "guided study"
    tab.open_with(**saved(cloth(NINE[:1]), [], "RBKB RBKB RBKB RBKB", "crossing"))
    yield "walk"

    tab.open_with(**saved(cloth(NINE[:5]), [], "YKGR YKBR RBKY RGKY", weaving(16, "YWGR YWB")))
    yield "loom"
    tab.click("Recolor", then="Which color changes?")
    yield "recoloring"
    tab.click("Cancel", then="Weave it from memory")
    tab.click("Repeat", then="14 of 16")
    tab.click("Finish the strip", then="Did you notice")
    yield "question about noticing"
    tab.click("Yes", then="You carried")
    yield "review"

    tab.open_with(**saved(cloth(NINE)))
    yield "cloth of nine"
    tab.open_with(**saved(cloth(PAIRS, "paired"), [cloth(PAIRS, "paired")]))
    yield "paired cloth"
    tab.click("Paired cloth", then="An earlier cloth")
    yield "earlier cloth"
