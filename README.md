# Carry the Pattern Across

This is a memory game that tests how much more you retain once you notice a pattern's structure.
You're an apprentice in a weavers' courtyard in Bonwire. You study an invented strip of colored
blocks, cross the courtyard, and weave it again from memory. The strips are sewn into a cloth, which
shows how many blocks you carried, and how many *ideas*, or steps in the making of a strip.

## What you need

To serve the page, you need Stet 56 and Node 22.15 or later. To play, you need a browser. Stet's
pages are experimental, and this one has been tried only in Chromium. The tests also need `chromium`
and `python3` on your PATH, but no Python packages.

## Weave a strip

Run this in the project's folder, and open http://127.0.0.1:8080.

    stet run --watch

1. Press **Practice at the loom**. The weaver's strip is gold, green and red, four times over.
2. Press **Gold**, **Green** and **Red**, which lays three blocks on your loom.
3. Press **Repeat** three times.

The page then says "That's it: 12 blocks from 4 ideas." Each block that you laid was one idea, and
repeating them was the fourth.

To play from memory, go through the other two lessons or reload the page, and press **Uncover the
strip**. You get 10 seconds to study it, unless you chose another pace. At the loom, lay blocks one
at a time, or add a copy of the bracketed group with **Repeat**, **Reverse** or **Recolor**. A group
runs from the block that you pick to the last one woven, and **Keys** lists the shortcuts. Press
**Finish the strip** to compare yours with the weaver's.

Nine strips make a cloth, whose charts show how you did by length, by steps, and by whether you
noticed a structure. You can also choose a *paired cloth*. It has four strips with a guide to their
structure and four like them without one, to measure what seeing the structure is worth.

## What's proved, and what's only tested

It's proved, for every input, that a strip's recipe is its shortest, that a guide is true to its
strip, and that answers are scored by the rules below, apart from how a last tie is broken. It's
proved that the totals and charts add up, and that the right headline is chosen. It's also proved
that picking up an unfinished strip changes no answer and gives no more time, and that only its own
cloth will take it.

Those proofs are about the rules, and hold whenever a rule gives an answer. That the page uses the
right rule on the right strip is only tested. So is all that it draws, says and saves, along with
the clock, the keys, Undo, practice, two tabs at once and the fit on a phone. There's more under
[The proofs and tests in detail](#the-proofs-and-tests-in-detail).

    stet prove --thorough             # This proves the claims.
    stet test --thorough --scripts    # This runs all the tests.
    stet release                      # This writes the site to site/dist.

## The rules

### Strips and scores

- **Difficulty follows construction steps.** A step lays a block, repeats a group any number of
  times, reverses a group, or copies it with two colors exchanged. What counts is a strip's shortest
  recipe, and of those that are equally short, the one whose later steps are longest.
- **No pattern has a name or a meaning.** A strip is described only by its colors and its steps.
  The figures on the blocks are there so that nobody has to go by color alone.
- **The weaver's strip is out of sight whenever you can weave it,** except in practice.
- A loom has room for two blocks more than the strip. A copy that wouldn't fit is refused whole.
- **An answer is judged by its final list of blocks,** however it was entered.
- **One slip is one error.** The errors are the fewest blocks to change, omit or add that turn the
  weaver's strip into yours. The blocks carried are those that then match.
- **An idea is a step of the recipe,** and is carried unless an error among its blocks spoils it. An
  extra block costs no block, but spoils the idea of the block after it, or the last idea if it's at
  the end.
- **One wrong color doesn't lose the structure.** Once the strips are lined up, a color in the
  answer is a *stand-in* if every block of it is paired with one and the same other color of the
  weaver's. It spoils the first idea in which it appears. After that it spoils an idea that lays a
  single block, but not a repeat, reversal or recoloring. Its blocks are still errors, and aren't
  carried. Stand-ins have no say in how the strips are lined up.
- **A tie goes to the most blocks, and then the most ideas.** Of the ways to line two strips up with
  the fewest errors, the page uses one that carries the most blocks, and of those, one that has the
  most ideas with no error among their blocks. If several still tie, it works from the left, and
  prefers a pair of blocks, then an extra one, then an omitted one. But an answer that is exactly
  the start of the strip is always lined up with that start.

### Cloths

- **A cloth's kind and pace are fixed once a strip is sewn on,** so all its strips get the same time
  for study. Both carry over to the next cloth. A newcomer starts with a cloth of nine, which offers
  a paired one from when it's finished until it's shelved.
- The browser keeps the cloth in progress and the last 12 finished ones, of either kind. It saves
  strips and answers but never scores, so an earlier cloth is shown by today's rules. One that was
  saved with no kind is a cloth of nine.
- A chart's bar is the share of blocks carried, to the nearest percent, but it shows 99% and not
  100% if a block was lost, and 1% and not 0% if one was carried. Headlines go by those percentages.

### A cloth of nine

- **Length varies separately from steps.** The cloth has each of 8, 12 and 16 blocks with each of 4,
  6 and 8 steps.
- A chart's *fall* is its first bar less its last. The headline is the first of these that fits:
  1. No block was dropped.
  2. All six bars for length and steps are under 55%, so too little came across to tell.
  3. Both falls are under 5 points, and neither is blamed.
  4. Both are at least 5, and the larger is less than twice the smaller, so both are blamed.
  5. The larger fall is blamed.

### A paired cloth

| Strips | Blocks | Steps | Guided |
|-|-|-|-|
| 1, 2 | 12 | 6 | 2 |
| 3, 4 | 16 | 6 | 3 |
| 5, 6 | 12 | 8 | 5 |
| 7, 8 | 16 | 8 | 8 |

- **Every guided strip is set against a plain one** of the same length, steps and pace. It counts as
  guided exactly if it was studied with a guide.
- **A pair's second strip is never its first, even with the colors changed** one for one. A strip
  that merges two of the first's colors is a different strip.
- **A guide shows the very recipe that the strip is scored by.** It marks each repeat, reversal or
  recoloring, the group that it copies, and any colors exchanged. A screen reader gets it in words.
  It goes out of sight with the strip, whose blocks are as large as a plain strip's.
- The page shows a sample guide before the first strip, and says before each whether it's guided.
  It asks about noticing only after a plain strip, and only those are in the chart of noticing.
- The headline is the first of these that fits:
  1. The sides differ by 9 blocks or more, and it says by how many.
  2. Both bars are under 55%, so too little came across to tell.
  3. Both are at least 95%, so the strips were too easy. It suggests the next quicker pace, if any.
  4. There's no clear difference.
- If the browser keeps two or more finished paired cloths at a cloth's pace, that one included, its
  result also has the bars and pairs over all of them, with no headline. A finished cloth counts
  before it's shelved, so there can be 13.

### Reloads and other tabs

- **Once a strip is uncovered, it's kept until it's handed in or set aside,** and no reload or other
  tab gets the player a different one. The page opens where they left off, and says so. Practice and
  the review aren't kept.
- **A reload never changes the blocks on the loom, their group, or the score that they earn.** Undo
  and Redo start empty, and any dialog is closed.
- **A reload gives no more time for study, and no second look.** Study goes on with the time that
  was left, less the second that was under way. A walk across the courtyard starts again.
- **All tabs share the one strip.** In another tab, "Uncover the strip" picks it up as a reload
  would. From then on, each follows the other, and a change to the loom empties the other's Undo.
  It's sewn on once at most, and when one tab hands it in, the others say so.
- **A cloth is discarded, shelved or sewn to only as the player saw it.** If another tab has changed
  it since, as while "Start over?" is open, it's kept. If another tab discards it, or changes its
  kind or pace, the strip that was uncovered for it is set aside for good. The page says so either
  way.

### Damaged saves

- **The saved cloths are ignored as a whole** if they can't be read, if any strip differs from its
  plan in length, steps or guide, if a pair's second strip is its first again, or if the shelf has
  an unfinished cloth or more than 12. The page never saves such a thing. Every screen warns that
  it's starting afresh, until its next save of a cloth, which moves that text to the key
  `chest.unread`. A kept strip carries on if it fits the fresh cloth, as the first of a cloth of
  nine at 10 seconds does. A tab that was already open gives the warning too, but its next save puts
  the cloths back.
- **If a kept strip is damaged, or doesn't fit the cloth's next place, just that is dropped,** and
  the page says so once. A press of "Uncover the strip" that finds this uncovers nothing.
- **A tab that still has the strip carries on, and saves it again** as that tab last saw it. It does
  so at its next move, or as soon as another tab drops the copy. If a different strip is uncovered
  first, that one stands. No damage brings back a strip that was handed in or set aside.

### What the page shows

- **No notice covers or moves the strip, its guide, the loom or its buttons.** "Picked up where you
  left off." takes the place of a hint beside them for 5 seconds. The others lie over the picture of
  the courtyard, or below the loom in practice.
- News of what became of a strip or a cloth is scrolled into sight, and stays until the player moves
  on. A warning of unreadable cloths or a failed save stays for as long as it's true. The page
  scrolls to one only as it opens, and never so far as to hide a strip that's being studied.
- **A solid red bracket always marks a group.** A guide marks each copy with a striped bar.
- **Words follow the browser's font size,** and none is cut off or overlaps in a window as narrow as
  15 times that size. That's a phone 360 px wide, zoomed to 150% or with a font size of 24.
- With forced colors on, as in a high-contrast theme, every mark is drawn in the theme's colors, and
  the blocks keep their own.

## Limits

- **A skipped step can't always be told from stopping early.** If what's left is exactly the start
  of the strip, it's read as stopping early, and the ideas after it are lost.
- **One block can end a stand-in, and so cost several ideas.** It's enough that one block of that
  color is right, extra or in place of a second color. An omitted block can do it too, since a tie
  is broken from the left, and the wrong color may be paired with that block.
- **A cloth of nine's charts don't allow for what else varies.** Steps rise through it, so their
  chart also shows practice and tiredness. The chart of noticing mixes easy strips with hard ones,
  and one strip has no structure to notice.
- **A paired cloth measures being shown the structure.** A player may well find it unaided on a
  plain strip, and reading the guide takes some of the same time. A pair's strips match in length
  and steps, but not in which steps they use.
- **The bars don't allow for luck.** Random guesses carry about 40% of the blocks, as the page says.
  A full loom has more chances to match, so a cloth that was woven without looking can get past "Too
  little came across".
- **A player who sets out to can still get another strip.** They can swap a cloth's first by
  changing its pace or kind in a second tab, and read or swap any in the browser's storage.
- **A strip is kept only as well as the browser saves it.** If its storage is full, the game goes on
  until a reload. A browser that's killed can lose its last minute of saves.
- **Two tabs can fight over the saved strip after storage was full.** If both had a strip, and one
  handed it in unsaved and uncovered the next, each keeps saving over the other once there's room.
- **A tab that can't tell what became of its strip says that its cloth changed and it was set
  aside.** That happens to one that was frozen while the strip was handed in and its cloth then
  discarded, or while a damaged copy was dropped and a different strip uncovered.
- **A damaged strip is lost if the only tab that has it is reloaded** before its next move.
- **The page has no way to bring back cloths that it has set aside,** though only one may be
  damaged. While an open tab has a strip for such a cloth, a new tab drops it again at each press of
  "Uncover the strip".
- **An older version of the page may not understand what this one saves,** as in a tab that's been
  left open, or after a rollback. It may uncover a strip of its own, fail to set a kept one aside,
  or take a paired cloth for damage and set all the cloths aside.

## The proofs and tests in detail

- **Scores.** The rules for errors, blocks, ideas, stand-ins and ties are proved, except for
  breaking a last tie from the left. Only an exact copy has no errors or carries every idea, and one
  omitted block costs exactly one block and one idea. Tests also compare the scores with a slow
  scorer's.
- **Steps and recipes.** Each step adds the blocks that it should, and a loom takes it only if it
  fits. The choice of recipe is proved. A guide has just the copies among the ideas that its strip
  is scored by, and following each gives the very blocks that it marks.
- **Cloths.** Every cloth follows its plan, no pair repeats a pattern, and nothing changes a sewn
  strip, or its cloth's kind or pace. The shelf has at most 12 cloths, all finished, and loses its
  oldest only to make room. A cloth is sewn to or replaced only if it's the one that the player saw.
  That an invented strip is what was asked for is checked on every call, as is each strip that's
  sewn on or read back. That a strip can always be invented, and that a cloth never refuses one that
  it should take, are only tested.
- **Results.** The totals, percentages, bars, counts of pairs and choice of headline are proved, and
  so are the figures over several cloths. Nobody who lost half of every strip in a cloth of nine is
  told what weighed on them, and nobody is told that a guide helped or hindered unless some pair
  shows it. The suggestion of less time is only tested.
- **Out of sight.** The loom is empty until the player has crossed, and while they cross and weave,
  the screen isn't given the strip's blocks or its guide. What's handed in is the strip that was
  studied and the blocks then on the loom. The only way back is to pick up a kept strip, which goes
  straight on to where it had got to. That it isn't shown on the way is only tested.
- **An unfinished strip.** It reads back as it was written, uncovering never replaces one that's
  kept for the cloth, and study time is never given back. A move on an out-of-date loom is ignored.
  A strip can't be sewn twice in a row, or to a cloth that differs from its own. Counting the
  seconds is only tested, as is that a strip stays set aside if its cloth is changed back.
- **Damage and other tabs.** A tab goes on with a strip that's marked as under way, unless its cloth
  has changed, the copy was cleared on purpose, or a different strip is kept. One that isn't so
  marked is never saved over damage. After one change to its cloth, a strip counts as handed in
  exactly if that change sewed it on. Keeping the mark right, further changes, dropping a damaged
  copy and the warnings are only tested.
- **Saving.** Only the seven functions that app.stet lists can save anything. What each one saves is
  only tested, and so is reading a cloth that has no kind.

Most page tests run in a simulated browser, and those that need layout run in Chromium. They can't
force colors or set a font size, so the scripts in test/ drive the built page for those, and for a
hand-in between two real tabs. Phones and themes are emulated, and how a guide's marks look was only
checked by eye.

## The code

These paths are under site/src.

| Path | What it holds |
|-|-|
| app.stet | It lays out the page, and claims which functions may save, show a strip or hand one in. |
| game.stet | It holds the stage that the player is at, and their moves. |
| tabs.stet | It keeps this tab's open strip in agreement with the saved copy that all tabs share. |
| saves.stet | It holds the three storage slots. package.stet keeps the views from using it. |
| timers.stet | It runs the clock for study, and times the walk. |
| bench.stet, keys.stet | They work the loom and its Undo, from the buttons and the keyboard. |
| notice.stet | It has the table of notices, and knows which are showing. |
| rules/ | It has the rules, with their claims and tests, and no vars or views. |
| rules/proofs/ | It has every lemma, in a file that's named for its rules. |
| views/ | It draws each screen, and its words.stet puts patterns and results into words. |
| tests/ | It has the page's tests by subject, and their helpers. app.tests clicks at random. |

The cloths are saved under the key `chest`, and a copy of the unfinished strip under `unfinished`.
Its id is marked under `under_way`, which tells a damaged copy from a strip that has ended. Reading
a cloth or a strip works out its recipes. So a change to the code in step.stet or recipe.stet, or to
a plan, `meets`, `next_assignment` or `is_same_pattern`, may need `stet accept`. One that changes a
strip's number of steps would make saved cloths unreadable (`stet doc SCHEMAS`).

Spec functions, the slow scorer, the plain numbers in claims and the tests' copy of the notices may
look like copies of the code that they check. Keep them apart from it, or one slip will change both.

The page uses Stet's look, icons, dialog, shortcuts and extra/undo. It leaves toasts and storage's
own notice, which float over whatever is in the window's corner, even a strip. It leaves
extra/diff_view, which compares text and not blocks, and extra/data_table, since the cloth is a
picture and the results are bars. It has no tabs widget, which would let a player leave in the
middle of a strip. It has no tooltips, since the buttons show what they'd add, a guide has to be
read at a glance, and a phone can't hover.
