# Reviews

## 2027-01-08, of commit 2f5b5ec

Two bugs, and both need damaged storage. None was found in ordinary play or in the scoring. Strips
are in letters: Y gold, G green, R red, B blue, K black, W white.

**Tried,** on the built page in Chromium:

- Four whole cloths, of both kinds, in two windows, with 2,040 random moves, Undos and reloads. Every
  loom, group, count of steps, count of errors and count of blocks matched a separate model.
- Reloading, quitting, killing the browser, Back and Forward, a frozen tab and a minimized window.
- Storage that's full, blocked or damaged, older versions of the page, and the largest save.
- Double clicks, keys behind a dialog, a full loom, and the guide and loom at 360 px.
- Outside the browser, inventing 13,500 strips, which took seconds.

No real phone, other browser or screen reader was tried.

### Bugs, worst first

**1. Unreadable cloths vanish with no warning if a cloth's first strip is under way.**

- *Input:* Have two finished cloths on the shelf, and a new cloth of nine at 10 seconds. Uncover
  strip 1 and leave the page. Damage the saved `chest`, by cutting off its last character or changing
  one `gold` to `gole`. Open the page, hand the strip in, and press "Next strip".
- *Right answer:* The page says that the saved cloths couldn't be read. README.md has "It says that
  it's starting afresh", and it does so for the same damage when no strip is kept.
- *What it did:* It said only "Picked up where you left off." Then it showed "Strip 2 of 9" with no
  shelf. No screen gave the warning, even after a reload. The old text was moved to `chest.unread`,
  but the player was never told that their cloths were gone, or that there's a copy.

**2. A tab loses a sound strip when another tab finds the kept copy damaged.**

- *Input:* In tab A, uncover strip 1, cross and lay YG. Cut the last character off the saved
  `unfinished`. Before A's next move, open tab B, or press "Uncover the strip" in one that's open.
- *Right answer:* A keeps its strip and YG. README.md has "A tab that still has the strip carries
  on, and saves it again", and nothing changed the cloth.
- *What it did:* B said that the strip was dropped. A lost its strip and blocks, and said "Your cloth
  changed in another tab, so this strip was set aside", which wasn't so. Where B had pressed
  "Uncover the strip", it got YBBYGBBG in place of A's RYRGGRYR.

### For the owner to decide

Each was seen. All but the last are under Limits in README.md.

- **Should a strip outlast a killed browser?** Chromium was killed 8 seconds after six blocks of
  strip 4 were laid. It reopened with strip 4 covered, said nothing, and uncovered a different strip.
  Phones kill browsers, so this may be the very case that the ticket is about. Quitting kept the strip.
- **Should the page be able to bring damaged cloths back?** One wrong letter hides them all. So does
  a rollback to before paired cloths, if one has a strip: after one change of pace there, today's
  page opened with an empty shelf and no warning. A tab left open on that version did no harm.
- **Is a free swap of strip 1 acceptable?** Choosing 5 seconds and then 10 in a second tab gives a
  new one. A tab left open on the version before strips were kept also uncovers its own.
- **Should a skipped step cost the ideas after it?** For RYGBK KBGYR KB, the answer RYGBK KB leaves
  out only the reversal, and carries 5 of 8 ideas and not 7.
- **Should one extra block cost two ideas?** For YKGR YKBR RBKY RGKY, weaving white for every black
  carries 5 of 6 ideas. One more white at the end makes it 3 of 6.
- **Should a strip that was handed in be called "set aside"?** When two tabs share a strip and one
  hands it in, the other says "this strip was set aside", though it was sewn on and scored.
