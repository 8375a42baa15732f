// Another tab changes the cloth, while this one has a strip or a question open for it.
import test_tabs { BrowserTab, becomes_true, css, open_tab, wait }
import ../rules/cloth { Cloth, Pace }
import ../rules/letters { strip }
import ../rules/plan { Kind }
import ../rules/sample { loom_of, sample_cloth, saved_chest, saved_unfinished }
import ./helpers/player { carry, hand_in, lay }
import ./helpers/said { notices, says }
import ./helpers/saved { open_with, open_with_text, overwrite, saved_text }

with test_tabs

test "a strip is set aside if another tab changes the pace, wherever the player has got to" {
  (first, second) = (open_tab("/"), open_tab("/"))
  first.click("Uncover the strip")
  (time, heading) =
    each((1s, "Study the strip"), (11s, "Crossing the courtyard…"), (14s, "Weave it from memory"))
  wait(time)
  expect first.is_visible(heading)
  second.click("No clock")
  expect becomes_true(1s, () => first.is_visible("Strip 1 of 9"))
  wait(20s)
  expect first.is_visible("Strip 1 of 9")
}

test "a question about starting over can't discard a cloth that was begun after it was asked" {
  (asking, other) = (open_with(sample_cloth(:nine, 8)), open_tab("/"))
  asking.click("Start over")
  _ = carry(other)
  hand_in(other)
  other.click("See your cloth")
  other.click("Weave another cloth")
  _ = carry(other)
  hand_in(other)
  asking.click("Discard the cloth")
  other.reload()
  expect other.texts(css("#totals")) == ["You've carried 0 of 8 blocks and 0 of 4 ideas."]
  expect says(asking, :cloth_kept)
}

// Each button that sews a strip on or replaces the cloth, and a cloth that it could be pressed for.
table Choice | strips: Int | button: Str {
  sew        | 0           | "No, I went block by block"
  discard    | 3           | "Discard the cloth"
  shelve     | 9           | "Weave another cloth"
  pair       | 9           | "Weave a paired cloth"
}

fn open_just_before(choice: Choice) -> BrowserTab {
  tab = open_with(sample_cloth(:nine, choice.strips))
  match choice {
    :sew => {
      _ = carry(tab)
      tab.click("Finish the strip")
    }
    :discard => tab.click("Start over")
    :shelve | :pair => {}
  }

  tab
}

test "a choice is saved just if the cloth is as the player saw it, and otherwise they're told" {
  set_time_limit(120s)
  choice = Choice.all[each(0..4)]
  (pace, strips) = (each(Pace.steady, Pace.quick), each(0, 3, 9))

  // Shelving takes one press, so only a tab that hasn't yet heard can be showing an old cloth.
  is_heard = choice is not :shelve | :pair and each(true, false)
  tab = open_just_before(choice)
  saved = saved_chest(sample_cloth(:nine, strips, pace: pace))
  overwrite(tab, :chest, saved, is_heard: is_heard)
  wait(100ms)
  if tab.is_visible(choice.button) { tab.click(choice.button) }

  is_as_seen = pace == :steady and strips == choice.strips
  expect (saved_text(tab, :chest) != saved) == is_as_seen
  expect (says(tab, :set_aside) or says(tab, :cloth_kept)) == not is_as_seen
}

test "a strip isn't set aside when another tab chooses the pace that the cloth already has" {
  (weaving, other) = (open_tab("/"), open_tab("/"))
  lay(weaving, carry(weaving))
  other.click("10 seconds")
  wait(1s)
  expect weaving.texts(css("#progress")) == ["8 of 8 blocks woven"]
}

test "however the saved text changes, a strip is set aside just if its cloth does" {
  (saved, is_same_cloth) = each<(Text?, Bool)>(
    (some(saved_chest(Cloth(:steady))), true),
    (some(saved_chest(Cloth(:steady), shelf: [sample_cloth(:nine, 9)])), true),
    (some(saved_chest(Cloth(:quick))), false),
    (some(saved_chest(sample_cloth(:nine, 1))), false),
    (none, true),
  )
  tab = open_with_text("\{}")
  tab.click("Uncover the strip")
  wait(each(1s, 11s, 14s))
  overwrite(tab, :chest, saved)
  wait(100ms)
  expect tab.is_visible("Uncover the strip") == not is_same_cloth
}

test "a strip is set aside if another tab changes the kind, wherever the player has got to" {
  (first, second) = (open_tab("/"), open_tab("/"))
  first.click("Uncover the strip")
  wait(each(1s, 11s, 14s))
  second.click("Paired cloth")
  expect becomes_true(1s, () => first.is_visible("Strip 1 of 8"))
  expect says(first, :set_aside)
}

test "a tab that hasn't heard of the first strip can't change the kind" {
  (kind, button, heading) = each(
    (Kind.nine, "Paired cloth", "Strip 2 of 9"),
    (Kind.paired, "Cloth of nine", "Strip 2 of 8"),
  )
  tab = open_tab("/")
  saved = saved_chest(sample_cloth(kind, 1))
  overwrite(tab, :chest, saved, is_heard: false)
  tab.click(button)
  expect saved_text(tab, :chest) == saved and tab.is_visible(heading)
}

test "a guided strip can't take the place of the next one, when another tab has sewn its own" {
  tab = open_with(sample_cloth(:paired, 2))
  _ = carry(tab)
  tab.click("Finish the strip")

  // Strip 4 has the same length and steps as this one.
  saved = saved_chest(sample_cloth(:paired, 3))
  overwrite(tab, :chest, saved, is_heard: false)
  tab.click("Hand it in")
  expect saved_text(tab, :chest) == saved and tab.is_visible("Strip 4 of 8")
  expect says(tab, :set_aside)
}

fn has_nothing_to_pick_up(tab: BrowserTab) -> Bool {
  tab.is_visible("Strip 1 of 9")
    and tab.is_visible("Ready when you are")
    and notices(tab).is_empty()
}

test "a strip that's set aside doesn't come back with its pace or its kind" {
  set_time_limit(120s)
  (first, second) = (open_tab("/"), open_tab("/"))
  _ = carry(first)
  lay(first, strip("YGR"))
  (change, change_back) = each(("5 seconds", "10 seconds"), ("Paired cloth", "Cloth of nine"))
  is_open = each(true, false)
  if not is_open { first.close() }
  second.click(change)
  wait(100ms)
  if is_open { expect says(first, :set_aside) }
  second.click(change_back)
  second.reload()
  if is_open { first.reload() }
  expect has_nothing_to_pick_up(second)
  expect has_nothing_to_pick_up(if is_open { first } else { open_tab("/") })
}

test "a strip goes with the cloth that another tab discards" {
  set_time_limit(120s)
  (first, second) = (open_with(sample_cloth(:nine, 3)), open_tab("/"))
  _ = carry(first)
  is_open = each(true, false)
  if not is_open { first.close() }
  second.click("Start over")
  second.click("Discard the cloth")
  wait(100ms)
  if is_open { expect says(first, :set_aside) }
  expect has_nothing_to_pick_up(open_tab("/"))
}

test "a tab that hasn't heard that its strip was set aside can't keep it or sew it on" {
  tab = open_tab("/")
  _ = carry(tab)
  button = each("Gold", "No, I went block by block")
  if button != "Gold" { tab.click("Finish the strip") }

  // The pace was changed and changed back, and then perhaps a new strip was uncovered.
  newer = saved_unfinished(Cloth(:steady), "YGGY YGGY", :weaving(loom_of(8, "")))
  kept: Text = each<Text>("null", newer)
  overwrite(tab, :unfinished, kept, is_heard: false)
  tab.click(button)
  expect says(tab, :set_aside) and tab.is_visible("Strip 1 of 9")
  expect saved_text(tab, :unfinished) == kept and saved_text(tab, :chest) is none
}
