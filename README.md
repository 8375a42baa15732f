# Carry the Pattern Across

A memory game. You're an apprentice in a weavers' courtyard in Bonwire. Study an invented strip,
cross the courtyard, and weave it again from memory. Nine strips make a cloth, which shows how many
blocks and how many ideas you carried, and how that changed with length, with complexity, and with
whether you noticed a structure. Or choose a *paired cloth*, which shows you the structure of four
strips and not of four others like them, to measure what seeing it is worth.

At the loom, lay blocks one at a time, or add a copy of the bracketed group with **Repeat**,
**Reverse** or **Recolor**. A group runs from the block that you pick to the last one woven.
**Practice at the loom** teaches the buttons, and **Keys** lists their shortcuts.

It's written in Stet, whose pages are experimental, and has been tried only in Chromium.

    stet run --watch                  # serves the page, with Node 22.15 or later
    stet prove --thorough             # proves the claims
    stet test --thorough --scripts    # runs the tests, some of them in Chromium
    stet release                      # writes the site to site/dist

## The rules

- **An answer is judged by its final list of blocks,** however it was entered.
- **One slip is one error.** The errors are the fewest blocks to change, omit or add that turn the
  weaver's strip into yours. The blocks carried are those that then match.
- **A tie goes to the most blocks, and then the most ideas.** Of the ways to line two strips up with
  the fewest errors, the page uses one that carries the most blocks, and of those, one that has the
  most ideas with no error among their blocks. If several still tie, it works from the left, and
  prefers a pair of blocks, then an extra one, then an omitted one.
- **An answer that is exactly the start of the strip is lined up with that start,** even if another
  way would carry more ideas.
- **Difficulty follows construction steps.** A step lays a block, repeats a group any number of
  times, reverses a group, or copies it with two colors exchanged. What counts is a strip's
  shortest recipe.
- **An idea is a step of that recipe.** An error among its blocks spoils it, except as the next rule
  says, and otherwise it's carried. An extra block costs no block, but spoils the idea of the block
  after it, or the last idea if it's at the end. If several recipes are equally short, the page uses
  the one whose later steps are longest.
- **One wrong color doesn't lose the structure.** Once the strips are lined up, a color in the
  answer is a *stand-in* if every block of it is paired with one and the same other color of the
  weaver's. It spoils the first idea in which it appears. After that it spoils an idea that lays a
  single block, but not a repeat, reversal or recoloring. Its blocks are still errors, and aren't
  carried. Stand-ins have no say in how the strips are lined up.
- **Length varies separately from steps.** A cloth of nine has each of 8, 12 and 16 blocks with each
  of 4, 6 and 8 steps. All of a cloth's strips get the same time for study.
- **No pattern has a name or a meaning.** A strip is described only by its colors and its steps.
  The figures on the blocks are there so that nobody has to go by color alone.
- **The weaver's strip is out of sight whenever you can weave it,** except in practice.
- A chart's bar is the share of blocks carried, to the nearest percent, but it shows 99% and not
  100% if a block was lost, and 1% and not 0% if one was carried.
- A chart's *fall* is its first bar less its last. The headline of a cloth of nine is the first of
  these that fits, by the percentages shown:
  1. No block was dropped.
  2. All six bars for length and steps are under 55%, so too little came across to tell.
  3. Both falls are under 5 points, and neither is blamed.
  4. Both are at least 5, and the larger is less than twice the smaller, so both are blamed.
  5. The larger fall is blamed.
- A loom has room for two blocks more than the strip. A copy that wouldn't fit is refused whole.
- **A cloth's kind and pace are fixed once a strip is sewn on,** and carry over to the next cloth. A
  newcomer starts with a cloth of nine. Once that's finished, and until it's shelved, it offers a
  paired one.
- The browser keeps the cloth in progress and the last 12 finished ones, of either kind.
- Only the strips and answers are saved, and never their scores, so an earlier cloth is shown by
  today's rules. One that was saved with no kind is a cloth of nine.
- **A cloth is discarded, shelved or sewn to only as the player saw it.** If another tab has changed
  it since, as while "Start over?" is open, it's kept, and the page says so.
- The saved cloths are ignored as a whole if any strip differs from its plan in length, steps or
  guide, if a pair's second strip is its first again, or if the shelf has an unfinished cloth or more
  than 12. The page never saves such a thing. Every screen says that it's starting afresh, until
  its next save of a cloth, which moves that text to the key `chest.unread`. A kept strip carries on
  if it fits the fresh cloth, as the first of a cloth of nine at 10 seconds does.
- **Words follow the browser's font size,** and none is cut off or overlaps in a window as narrow as
  15 times that size. That's a phone 360 px wide, zoomed to 150% or with a font size of 24.
- With forced colors on, as in a high-contrast theme, every mark is drawn in the theme's colors, and
  the blocks keep their own.
- **A solid red bracket always marks a group.** A guide marks each copy with a striped bar.

### What the page says

- **No notice covers or moves the strip, its guide, the loom or its buttons.** "Picked up where you
  left off." takes the place of a hint beside them for 5 seconds. The others lie over the picture of
  the courtyard, or below the loom in practice.
- News of what became of a strip or a cloth is scrolled into sight. It stays until the player moves
  on, so it isn't missed if it comes to a hidden tab.
- The warnings of unreadable cloths and of a failed save stay for as long as they're true. The page
  scrolls to them only as it opens, and never so far as to hide a strip that's being studied.

### An unfinished strip

- **Once a strip is uncovered, it's kept until it's handed in or set aside,** and no reload or other
  tab gets the player a different one. The page opens where they left off, and says so. Practice and
  the review aren't kept.
- **A reload never changes the blocks on the loom, or the score that they earn.** The group is the
  same too. Undo and Redo start empty, and any dialog is closed.
- **A reload gives no more time for study, and no second look.** Study goes on with the time that was
  left, less the second that was under way. A walk across the courtyard starts again.
- **All tabs share the one strip.** In another tab, "Uncover the strip" picks it up as a reload would.
  From then on, each follows the other, and a change to the loom empties the other's Undo.
- **A kept strip is sewn on once at most, and only to the cloth that it was uncovered for.** If
  another tab discards that cloth, or changes its kind or pace, the strip is set aside for good. A
  tab that has it open says whether it was set aside, or handed in from another tab.
- If what's kept of it is damaged, or doesn't fit the cloth's next place, just that is dropped, and
  the page says so once. A press of "Uncover the strip" that finds this uncovers nothing.
- **A tab that still has the strip carries on, and saves it again,** at its next move or as soon as
  another tab drops the copy. If a different strip is uncovered first, that one stands. No damage
  brings back a strip that was handed in or set aside.

### A paired cloth

| Strips | Blocks | Steps | Guided |
|-|-|-|-|
| 1, 2 | 12 | 6 | 2 |
| 3, 4 | 16 | 6 | 3 |
| 5, 6 | 12 | 8 | 5 |
| 7, 8 | 16 | 8 | 8 |

- **Every guided strip is set against a plain one** of the same length, steps and pace. It counts as
  guided exactly if it was studied with a guide.
- **A pair's second strip is never its first, even with the colors changed.** That means changed one
  for one: a strip that merges two of the first's colors is a different strip.
- **A guide shows the very recipe that the strip is scored by:** each repeat, reversal or
  recoloring, the group that it copies, and any colors exchanged. A screen reader gets it in words.
  None of it is there while the player crosses or weaves. Block size and time are as on a plain strip.
- The page shows a sample guide before the first strip, and says before each whether it's guided.
  It asks about noticing only after a plain strip, and only those are in the chart of noticing.
- The headline is the first of these that fits, by the percentages shown:
  1. The sides differ by 9 blocks or more, and it says by how many.
  2. Both bars are under 55%, so too little came across to tell.
  3. Both are at least 95%, so the strips were too easy. It suggests the next quicker pace, if any.
  4. There's no clear difference.
- If the browser keeps two or more finished paired cloths at a cloth's pace, that one included, its
  result also has the bars and pairs over all of them, with no headline. A finished cloth counts
  before it's shelved, so there can be 13.

## Limits

- **A skipped step can't always be told from stopping early.** If what's left is exactly the start
  of the strip, it's read as stopping early, and the ideas after it are lost.
- **A wrong color that the answer also uses for something else isn't excused.** One block of it
  that's right, extra or in place of a second color is enough. Each of its errors then spoils its
  own idea, so that one block can make a difference of several ideas.
- **An omitted block can be lined up so that it ends a stand-in.** A tie is broken from the left, so
  the wrong color may be paired with the omitted block, and then counts as used for something else.
- **A cloth of nine's charts don't allow for what else varies.** Steps rise through it, so their
  chart also shows practice and tiredness. The chart of noticing mixes easy strips with hard ones,
  and one strip has no structure to notice.
- **A paired cloth measures being shown the structure.** A player may well find it unaided on a plain
  strip, and reading the guide takes some of the same time. A pair's strips match in length and
  steps, but not in which steps they use.
- **The bars don't allow for luck.** Random guesses carry about 40% of the blocks, as the words
  beside the charts say.
- **Guessing on a full loom can get past "Too little came across".** Its spare blocks give more
  chances to match, so a cloth that was woven without looking may get a headline about memory.
- **A player who sets out to can still get another strip:** the first of a cloth by changing its pace
  or kind in a second tab, and any by editing the browser's storage, where the strip can be read too.
- **A strip is kept only as well as the browser saves it.** If its storage is full, the game goes on
  until a reload. A browser that's killed can lose its last minute of saves.
- **A tab that can't tell what became of its strip says that its cloth changed and it was set
  aside.** That happens to one that was frozen while the strip was handed in and its cloth then
  discarded, or while a damaged copy was dropped and a different strip uncovered.
- **A damaged strip is saved again only by a tab that's still open,** and as that tab last saw it.
  If the only one is reloaded before its next move, the strip is dropped. While an open tab has a
  strip for a cloth that can no longer be read, a new tab drops it again at each press of "Uncover
  the strip".
- **A version of the page from before strips were kept ignores one.** In a tab that's been left open,
  it uncovers a strip of its own, and a pace that it changes and changes back may not set one aside.
- **One damaged cloth hides the others.** All are set aside together, and the page has no way to
  bring them back. A tab that was already open gives the same warning, but still has them, and its
  next save of a cloth puts them back.
- **A version of the page from before paired cloths can't read one** that has a strip. In a tab
  that's been left open, or after a rollback, it sets all the saved cloths aside as damaged.

## What's proved

The proofs are about the rules, and hold whenever a rule gives an answer. That the page uses the
right rule on the right strip, draws and words its answer, and gets it saved is only tested.

**Scoring**

- The count of errors is Levenshtein's distance. It's zero only for an exact copy, and one omitted,
  added or changed block, anywhere, makes it exactly one.
- Lining two strips up drops and reorders nothing in either, and never marks a matching pair as
  wrong. No other way has fewer errors, and none with as few carries more blocks.
- An answer that is the start of the strip is lined up with that start. For any other, a tie in errors
  and blocks goes to the most ideas without an error. Breaking any further tie is only tested.
- An idea is carried exactly when its only errors, if any, are excused stand-ins, and it names just
  those. With their colors put right, its blocks are in the answer, side by side. Only an exact copy
  carries every idea.
- No more blocks are lost than there are errors, and no more ideas. One omitted block costs exactly
  one of each. Nobody is credited with more blocks than they saw or wove.

**Steps and recipes**

- Repeat adds copies of the group, and Reverse adds its mirror image. Recolor adds it with the two
  colors exchanged, and never merges two colors.
- A strip's recipe makes that strip, and no recipe with fewer steps does. Of those that are as
  short, it has the longest later steps.
- A new loom has two spare places. A step adds just its own blocks if they fit and its group is
  there, and otherwise changes nothing.

**Out of sight**

- The loom stays empty until the player has crossed the courtyard. While they cross and weave, the
  screen is given the strip's length and whether it was guided, but not its blocks or its guide. This
  doesn't make the strip secret, since the kept copy is in the browser's storage.
- The only way back to studying, or from the review to the loom, is to pick up a kept strip. If its
  study is over, the player goes straight on to the walk or the loom. That the strip isn't shown on
  the way, and is no longer kept once it's handed in, is only tested.
- What's handed in is the strip that was studied and the blocks then on the loom. It's marked as
  guided exactly if it was studied with its guide.

**An unfinished strip**

- Uncovering never replaces a strip that's kept for the cloth. If there's none, it starts one, unless
  the cloth is finished. No move changes the strip, or which cloth it's for.
- A kept strip fits the next place in the cloth that it was uncovered for, and its loom is the right
  size. It reads back just as it was written. Dropping one that's damaged, or is for another cloth,
  is only tested.
- A tab goes on with a strip that's marked as under way, however its copy is damaged, unless its
  cloth has changed, the copy was cleared on purpose, or a different strip is kept. It goes on with
  the same strip, and no more time. One that isn't so marked is never saved over damage. Keeping
  that mark right is only tested.
- Study time is never given back, and with a clock, picking a strip up spends a second. Study ends
  for good once the time is up or the player has crossed. Counting the seconds is only tested.
- A move that was made on an out-of-date loom, as in a second tab, is ignored.
- Picking a strip up gives the same blocks and group. Handing it in then gives that strip and those
  blocks, guided or plain as its place asks.
- After one change to its cloth, a strip counts as handed in exactly if that change sewed it on. That
  it still does after further changes is only tested.
- A strip can be sewn only to a cloth with the same kind, pace and strips as its own, and not twice
  in a row. That it stays set aside if the cloth is changed and then changed back is only tested.

**The cloth**

- The plan of nine has each length with each number of steps exactly once. Its steps never fall, and
  it has no guides.
- An invented strip is what was asked for, and a cloth takes a strip just if it's what the cloth asks
  for next. Both are checked on every call. That a strip can always be invented, and that a cloth
  never refuses one that it should take, are only tested.
- Once a strip is sewn on, neither it nor the cloth's kind or time for study can be changed.
- The totals are the sums of the strips' scores. A percentage is 100 or 0 only if every block or none
  was carried. Otherwise it's the nearest one from 1 to 99.

**A cloth of nine's result**

- Each bar counts just the strips with its length, its steps or its answer about noticing, and each
  chart's strips and blocks add up to the cloth's.
- The headline says that no block was dropped exactly when none was, and otherwise follows the rule
  above. It says that too little came across whenever half or more of every strip was lost.

**A paired cloth**

- A guide has just the repeats, reversals and recolorings among the ideas that the strip is scored
  by, in their places, whatever the answer. Following each gives the very blocks that it marks.
- A finished cloth has four pairs, each of a guided and a plain strip with the same length and steps,
  and every strip is in one pair. No pair is one strip twice, however its colors are changed one for
  one. On average, the guided strips come no earlier or later than the plain ones.
- Each bar counts just its own side's strips, and each pair counts once, for the strip that carried
  more blocks or as the same. The chart of noticing counts only plain strips.
- The headline follows the rule above, and never says that more was carried with a guide, or without
  one, unless some pair shows it. The suggestion of less time is only tested.
- The figures over several cloths count just the finished paired ones at that pace, shelved or not.
  A cloth has them exactly when it's one of two or more such cloths.

**What's saved**

- Every cloth follows its plan in length, steps and guides, no pair repeats a pattern, and the shelf
  has at most 12 cloths, all finished. Saved text is checked for these as it's read. That cloths from
  before there were kinds are still read is only tested.
- A strip is sewn on, or a new cloth started, only if the saved cloth is the one that the player saw.
- Starting a cloth keeps the pace, and the kind unless another is asked for. It shelves the last one
  if it's finished, and keeps the earlier ones in order, dropping only the oldest to make room for a
  thirteenth. Sewing and choosing a pace or a kind leave the shelf alone.
- Only seven functions, listed in app.stet, save anything. What each one saves is only tested.
- None of this protects the cloths from damaged storage, which hides them all. The warning about that
  is only tested.

## What's only tested

Everything that the page draws and says, including that it names no pattern, and the clock, the
keys, Undo, practice, saving each move, two tabs at once, the notices, and the fit on a phone. The
scores are also compared with a slow scorer's, which lists every way of lining up. Page tests check
that the buttons and single blocks earn the same score, and that the loom's screen is the same
whichever strip was studied. In Chromium they check that a guide's marks are under the right blocks,
and that those blocks are as large as a plain strip's. How the marks look was only checked by eye.

The scripts in test/ drive the built page in Chromium, from Python, since page tests can't force
colors or set a font size. On every screen, they check that each mark shows in a light and a dark
contrast theme, and that no enlarged word is cut off or overlaps. Phones and themes are emulated.
Another hands a strip in between two real tabs, and in storage that's full.

## The code

In site/src, rules/ has the rules and their claims, with no vars or views, and rules/proofs/ has the
longer lemmas. game.stet, bench.stet, keys.stet and notice.stet hold the state, and views/ draws it.

The cloths are saved under the key `chest`, the unfinished strip under `unfinished`, and its id under
`under_way`, which tells a damaged copy from a strip that has ended. Reading a cloth or a strip
works out its recipes. So a change to the code in step.stet or recipe.stet, or to a plan, `meets`,
`next_assignment` or `is_same_pattern`, may need `stet accept`. One that changes a strip's number of
steps would make saved cloths unreadable (`stet doc SCHEMAS`).

The page uses Stet's look, icons, dialog, shortcuts and extra/undo. It leaves toasts and storage's
own notice, which float over whatever is in the window's corner, even a strip. It leaves
extra/diff_view, which compares text and not blocks, and extra/data_table, since the cloth is a
picture and the results are bars. It has no tabs, which would let a player leave in the middle of a
strip, and no tooltips, since the buttons show what they'd add, a guide has to be read at a glance,
and a phone can't hover.
