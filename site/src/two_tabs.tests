// Another tab saves something between the player's seeing the cloth and acting on it.
import json
import test_tabs { BrowserTab, css, open_tab, wait }
import ./player { carry, lay, open_with_saved, open_with_strips }
import ./rules/chest { Chest }
import ./rules/cloth { Pace }
import ./rules/sample { chest_of, sample_attempts }

with test_tabs

// Each button that sews a strip on or replaces the cloth, and a cloth that it could be pressed for.
table Choice | strips: Int | button: Str {
  sew        | 0           | "No, I went block by block"
  discard    | 3           | "Discard the cloth"
  shelve     | 9           | "Weave another cloth"
}

fn open_just_before(choice: Choice) -> BrowserTab {
  tab = open_with_strips(choice.strips)
  match choice {
    :sew => {
      _ = carry(tab)
      tab.click("Finish the strip")
    }
    :discard => tab.click("Start over")
    :shelve => {}
  }

  tab
}

fn saved_chest(pace: Pace, strips: Int) -> Text {
  var chest = Chest()
  chest.set_pace(pace)
  for attempt in sample_attempts()[..strips] { expect chest.sew(attempt, copy chest.cloth) }
  json.encode(chest)
}

test "a choice is saved just if the cloth is as the player saw it, and otherwise they're told" {
  set_time_limit(120s)
  choice = Choice.all[each(0..3)]
  (pace, strips) = (each(Pace.steady, Pace.quick), each(0, 3, 9))

  // Shelving takes one press, so only a tab that hasn't yet heard can be showing an old cloth.
  is_heard = choice != :shelve and each(true, false)
  tab = open_just_before(choice)
  saved = saved_chest(pace, strips)
  tab.store(:local, "chest", saved, is_heard: is_heard)
  wait(100ms)
  if tab.is_visible(choice.button) { tab.click(choice.button) }

  is_as_seen = pace == :steady and strips == choice.strips
  expect (tab.stored(:local, "chest") != saved) == is_as_seen
  expect tab.screen().contains("Your cloth changed in another tab") == not is_as_seen
}

test "a strip isn't set aside when another tab chooses the pace that the cloth already has" {
  (weaving, other) = (open_tab("/"), open_tab("/"))
  lay(weaving, carry(weaving))
  other.click("10 seconds")
  wait(1s)
  expect weaving.texts(css("#progress")) == ["8 of 8 blocks woven"]
}

test "however the saved text changes, a strip is set aside just if its cloth does" {
  (saved, is_same_cloth) = each<(Text?, Bool)>(
    (some(json.encode(Chest())), true),
    (some(json.encode(chest_of([sample_attempts(), []]))), true),
    (some(saved_chest(:quick, 0)), false),
    (some(saved_chest(:steady, 1)), false),
    (none, true),
  )
  tab = open_with_saved("\{}")
  tab.click("Uncover the strip")
  wait(each(1s, 11s, 14s))
  tab.store(:local, "chest", saved)
  wait(100ms)
  expect tab.is_visible("Uncover the strip") == not is_same_cloth
}
