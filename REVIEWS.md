# Reviews

## 2027-01-08, of commit 2f5b5ec

Two bugs, and both need damaged storage. None was found in ordinary play or in the scoring. Strips
are in letters: Y gold, G green, R red, B blue, K black, W white.

**Tried,** on the built page in Chromium:

- Four whole cloths, of both kinds, in two windows, with 2,040 random moves, Undos and reloads. Every
  loom, group, count of steps, count of errors and count of blocks matched a separate model.
- Reloading, quitting, killing the browser, Back and Forward, a frozen tab and a minimized window.
- Storage that's full, blocked or damaged, older versions of the page, and the largest save.
- Double clicks, keys behind a dialog, a full loom, and the guide and loom at 360 px.
- Outside the browser, inventing 13,500 strips, which took seconds.

No real phone, other browser or screen reader was tried.

### Bugs, worst first

**1. Unreadable cloths vanish with no warning if a cloth's first strip is under way.**

- *Input:* Have two finished cloths on the shelf, and a new cloth of nine at 10 seconds. Uncover
  strip 1 and leave the page. Damage the saved `chest`, by cutting off its last character or changing
  one `gold` to `gole`. Open the page, hand the strip in, and press "Next strip".
- *Right answer:* The page says that the saved cloths couldn't be read. README.md has "It says that
  it's starting afresh", and it does so for the same damage when no strip is kept.
- *What it did:* It said only "Picked up where you left off." Then it showed "Strip 2 of 9" with no
  shelf. No screen gave the warning, even after a reload. The old text was moved to `chest.unread`,
  but the player was never told that their cloths were gone, or that there's a copy.

**2. A tab loses a sound strip when another tab finds the kept copy damaged.**

- *Input:* In tab A, uncover strip 1, cross and lay YG. Cut the last character off the saved
  `unfinished`. Before A's next move, open tab B, or press "Uncover the strip" in one that's open.
- *Right answer:* A keeps its strip and YG. README.md has "A tab that still has the strip carries
  on, and saves it again", and nothing changed the cloth.
- *What it did:* B said that the strip was dropped. A lost its strip and blocks, and said "Your cloth
  changed in another tab, so this strip was set aside", which wasn't so. Where B had pressed
  "Uncover the strip", it got YBBYGBBG in place of A's RYRGGRYR.

### For the owner to decide

Each was seen. All but the last are under Limits in README.md.

- **Should a strip outlast a killed browser?** Chromium was killed 8 seconds after six blocks of
  strip 4 were laid. It reopened with strip 4 covered, said nothing, and uncovered a different strip.
  Phones kill browsers, so this may be the very case that the ticket is about. Quitting kept the strip.
- **Should the page be able to bring damaged cloths back?** One wrong letter hides them all. So does
  a rollback to before paired cloths, if one has a strip: after one change of pace there, today's
  page opened with an empty shelf and no warning. A tab left open on that version did no harm.
- **Is a free swap of strip 1 acceptable?** Choosing 5 seconds and then 10 in a second tab gives a
  new one. A tab left open on the version before strips were kept also uncovers its own.
- **Should a skipped step cost the ideas after it?** For RYGBK KBGYR KB, the answer RYGBK KB leaves
  out only the reversal, and carries 5 of 8 ideas and not 7.
- **Should one extra block cost two ideas?** For YKGR YKBR RBKY RGKY, weaving white for every black
  carries 5 of 6 ideas. One more white at the end makes it 3 of 6.
- **Should a strip that was handed in be called "set aside"?** When two tabs share a strip and one
  hands it in, the other says "this strip was set aside", though it was sewn on and scored.

## 2027-01-08, a second review, of commit b396ae2

Three bugs, all in what the player can see. None loses data, and every score follows README.md's
rules. The code is as it was for the review above, whose bugs weren't tried again.

**Tried,** on the built page in Chromium, where that review hadn't looked:

- 325 finished cloths of both kinds, with 2,761 answers. Every idea, bead, hole, total, bar, count of
  pairs and pooled bar matched a separate model, and so did all 11 kinds of headline.
- A wrong color together with an omitted block, and a whole cloth woven without looking.
- Phones held sideways, widths down to 240 px, large text, and high contrast (forced colors).
- The three lessons by touch, double taps, a held Enter, Caps Lock and the number pad.

The phones and high contrast were emulated. No other browser or screen reader was tried.

### Bugs, worst first

**1. After a reload, "Picked up where you left off" covers the strip while its clock runs.**

- *Input:* On a phone held sideways (844 × 340), choose 5 seconds, uncover a strip and reload. One
  such strip is YGRB YKRB BRKY BRGY, as strip 3 of a paired cloth.
- *Right answer:* The whole strip and its guide are in sight, as they were before the reload.
  README.md has "Study goes on with the time that was left", and there's no second look.
- *What it did:* The notice hid the word "Reverse" and most of its striped bar, so the guide didn't
  say how blocks 9 to 16 are made. On a plain strip of 12, it hid more than half the height of the last
  4 blocks, or of the last 6 at 667 × 320. It stays for 5 seconds unless it's closed, and study ended
  after 4. Upright phones kept the strip clear, but at 393 × 700 it covers Repeat, Reverse and
  Recolor after a reload at the loom.

**2. In high contrast, the cloth's beads show every idea as lost, and the charts have no bars.**

- *Input:* Turn on forced colors, as a Windows contrast theme does, and open a finished cloth.
- *Right answer:* A strip with 8 of 8 ideas has eight filled beads. The caption says "Each bead is an
  idea, filled in if you carried it", and the charts say "Each bar is the share of blocks".
- *What it did:* All 54 beads were empty on a cloth that carried 44 ideas, and no bar was drawn. The
  numbers beside them were right. The review's line under each copied group was gone too.

**3. With large text on a phone, "No clock" is cut off.**

- *Input:* At 360 px, set the browser's font size to 24 px, and look at the paces before strip 1.
- *Right answer:* All three can be read.
- *What it did:* They read "5 seconds", "10 seconds" and "No", and the page doesn't scroll sideways.
  What's left of the button is in reach. At the loom, the six colors' names run into each other.

### For the owner to decide

Each was seen, and follows README.md's rules.

- **Should one omitted block end a stand-in?** For RKG RKG GKR GKB, weaving white for every black
  carries 5 of 6 ideas. Leave out the first block too, as WG RWG GWR GWB, and it carries 1 of 6. Leave
  out the third instead, and it carries 4. The player only ever used white for black. But a tie is
  broken from the left, so the page pairs the first white with the omitted red, and every later copy
  is lost. SPEC.md says that an omitted block doesn't spoil everything after it, and Limits blames
  only a color that the answer "also uses for something else". In the model, with one stand-in, 19%
  of 20,856 omissions cost two ideas or more.
- **Should guessing get a verdict on the player's memory?** Filling every loom with YGRBKW over and
  over, without looking, carried 55 of 108 blocks, and was headed "Length weighed on you more than
  steps did". In the model, 92% of 1,000 such cloths got past "Too little came across". So did 37% of
  500 with random blocks on a full loom, and 9% with random blocks of the right length. Luck also
  grows with the steps: the YGRBKW bars average 43%, 53% and 58%, which hides some of what steps
  cost a player who guesses. The page says only that guesses carry about 40%.
