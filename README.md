# Carry the Pattern Across

A memory game. You're an apprentice in a weavers' courtyard in Bonwire. Study an invented strip,
cross the courtyard, and weave it again from memory. Nine strips make a cloth, which shows how many
blocks and how many ideas you carried, and how that changed with length, with complexity, and with
whether you noticed a structure.

At the loom, lay blocks one at a time, or add a copy of the bracketed group with **Repeat**,
**Reverse** or **Recolor**. A group runs from the block that you pick to the last one woven.
**Practice at the loom** teaches the buttons, and **Keys** lists their shortcuts.

It's written in Stet, whose pages are experimental, and has been tried only in Chromium.

    stet run --watch                  # serves the page, with Node 22.15 or later
    stet prove --thorough             # proves the claims
    stet test --thorough --scripts    # runs the tests, a few of them in Chromium
    stet release                      # writes the site to site/dist

## The rules

- **An answer is judged by its final list of blocks,** however it was entered.
- **One slip is one error.** The errors are the fewest blocks to change, omit or add that turn the
  weaver's strip into yours. The blocks carried are those that then match.
- **Difficulty follows construction steps.** A step lays a block, repeats a group any number of
  times, reverses a group, or copies it with two colors exchanged. What counts is a strip's
  shortest recipe.
- **An idea is a step of that recipe,** and is carried if no error falls among its blocks. An extra
  block costs no block, but spoils the idea that it interrupts, or the last one if it's at the end.
  If several recipes are equally short, the page uses the one whose later steps are longest.
- **Length varies separately from steps.** A cloth pairs each of 8, 12 and 16 blocks with each of
  4, 6 and 8 steps. All its strips get the same time for study.
- **No pattern has a name or a meaning.** A strip is described only by its colors and its steps.
  The figures on the blocks are there so that nobody has to go by color alone.
- A loom has room for two blocks more than the strip. A copy that wouldn't fit is refused whole.
- The browser keeps the cloth in progress and the last 12 finished ones. A strip that isn't yet sewn
  on is replaced by a new one after a reload, or if another tab changes the cloth.

## What's proved

These hold for every call that returns.

- The count of errors is Levenshtein's distance. It's zero only for an exact copy, and one omitted,
  added or changed block, anywhere, makes it exactly one.
- Lining two strips up drops and reorders nothing in either.
- An error costs at most one block and one idea, and nobody is credited with more blocks than they
  saw or wove. Which idea an error costs, and that it costs one at all, is only tested.
- A strip's recipe makes that strip, and no recipe with fewer steps does. Which blocks each kind of
  step adds is only tested.
- The plan pairs each length with each number of steps exactly once, and its steps never fall.
- An invented strip has the length and the steps that were asked for, and a cloth takes only the
  kind of strip that's next in the plan. Both are checked on every call. That the inventor always
  finds a strip is only tested, and a saved cloth is checked for its lengths but not its steps.
- A step at the loom adds just its own blocks, or changes nothing if it doesn't fit.
- A cloth's time for study can't be changed once a strip is sewn on.

## What's only tested

Everything that the page draws and says, the cloth's totals and charts, the clock, the keys, Undo,
practice, saving, two tabs at once, and the fit on a phone. The scorer is given nothing but two
lists of blocks, and a page test checks that the buttons and single blocks earn the same score.

## The code

In site/src, rules/ has the rules and their claims, with no vars or views. game.stet, bench.stet
and keys.stet hold the state, and views/ draws it.

The page uses Stet's look, icons, dialog, toasts, shortcuts and extra/undo. It leaves
extra/diff_view, which compares text and not blocks, and extra/data_table, since the cloth is a
picture and the results are bars. It has no tabs, which would let a player leave in the middle of a
strip, and no tooltips, since the buttons show what they'd add and a phone can't hover.
