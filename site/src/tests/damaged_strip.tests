// What's kept of an unfinished strip may be damaged, or not fit the cloth.
import json
import test_tabs { BrowserTab, css, open_tab, wait }
import ../rules/letters { strip }
import ../rules/sample { loom_of, sample_cloth, saved_chest, saved_unfinished }
import ./helpers/player { carry, drawn, hand_in, lay, on_loom }
import ./helpers/said { notices, says }
import ./helpers/saved {
  Damage, damage_strip, open_beside, open_with, open_with_text, overwrite, saved_text, take_turn,
}

with test_tabs

// Strip 4 of a cloth of nine, with fourteen blocks on its loom.
fn sound() -> Text {
  loom = loom_of(12, "GYRB BRYG GYRB KW")
  saved_unfinished(sample_cloth(:nine, 3), "GYRB BRYG GYRB", :weaving(loom))
}

fn open_beside_two_cloths(unfinished: Str?) -> BrowserTab {
  chest = saved_chest(sample_cloth(:nine, 3), shelf: List.filled(2, sample_cloth(:nine, 9)))
  open_with_text(chest, unfinished: unfinished)
}

fn is_at_strip_4_with_every_cloth(tab: BrowserTab) -> Bool {
  tab.is_visible("Strip 4 of 9")
    and tab.is_visible("Ready when you are")
    and tab.texts(css("#totals")) == ["You've carried 35 of 36 blocks and 11 of 12 ideas."]
    and tab.count(css(".shelf button")) == 2
    and tab.count(css("#unreadable")) == 0
    and not says(tab, :picked_up)
}

test "a kept strip that's damaged or doesn't fit is dropped, once, and the cloths are still read" {
  set_time_limit(120s)
  text: Text = each<Text>(
    saved_unfinished(sample_cloth(:nine, 3), "WB YRK KRY", :crossing),
    sound().replace(`"black","white"]`, `"black","white","red"]`),
    sound().replace(`"group_start":0`, `"group_start":14`),
    sound().replace("steady", "quick"),
    sound().first_bytes(100),
    "\{}",
  )
  tab = open_beside_two_cloths(text)
  expect says(tab, :dropped) and is_at_strip_4_with_every_cloth(tab)
  tab.reload()
  expect not says(tab, :dropped) and is_at_strip_4_with_every_cloth(tab)
}

test "a save with nothing kept opens with no warning" {
  tab = open_beside_two_cloths(none)
  expect not says(tab, :dropped) and is_at_strip_4_with_every_cloth(tab)
  expect saved_text(tab, :unfinished) is none
}

test "a full loom isn't taken for damage" {
  tab = open_beside_two_cloths(sound())
  expect not says(tab, :dropped) and on_loom(tab) == strip("GYRB BRYG GYRB KW")
}

test "damage that comes while the page is open is reported, and the next press uncovers a strip" {
  tab = open_with(sample_cloth(:nine, 3))
  overwrite(tab, :unfinished, "\{", is_heard: each(true, false))
  tab.click("Uncover the strip")
  expect says(tab, :dropped) and tab.is_visible("Ready when you are")
  tab.click("Uncover the strip")
  expect not says(tab, :dropped) and tab.is_visible("Study the strip")
}

test "a tab that still has the strip saves it again over the damage" {
  tab = open_with(sample_cloth(:nine, 3))
  _ = carry(tab)
  tab.click("Gold")
  overwrite(tab, :unfinished, "\{")
  wait(100ms)
  tab.click("Red")
  tab.reload()
  expect not says(tab, :dropped) and on_loom(tab) == strip("YR")
}

test "a tab keeps its strip, and saves it again, when another opens and finds the damage" {
  first = open_tab("/")
  model = carry(first)
  lay(first, strip("YG"))
  damage_strip(first)
  second = open_tab("/")
  wait(100ms)
  expect says(second, :dropped) and on_loom(first) == strip("YG")
  expect notices(first).is_empty()
  first.reload()
  expect says(first, :picked_up) and on_loom(first) == strip("YG")
  hand_in(first)
  expect drawn(first, "#wanted") == model
}

test "a press of Uncover that finds the damage uncovers nothing, and the next gets the same loom" {
  (first, second) = (open_tab("/"), open_tab("/"))
  model = carry(first)
  lay(first, strip("YG"))
  damage_strip(first)
  second.click("Uncover the strip")
  wait(100ms)
  expect says(second, :dropped) and second.is_visible("Ready when you are")
  expect on_loom(first) == strip("YG")
  always(() => second.count(css("#model")) == 0, () => second.click("Uncover the strip"))
  expect on_loom(second) == strip("YG") and not says(second, :dropped)
  hand_in(second)
  expect drawn(second, "#wanted") == model
}

test "damage never costs a tab its strip, wherever the player has got to and whoever finds it" {
  set_time_limit(120s)
  (how, is_frozen) = (Damage.all[each(0..Damage.all.size)], each(true, false))
  tab = open_tab("/")
  other = open_beside(tab, is_frozen)
  tab.click("Uncover the strip")
  model = drawn(tab, "#model .warp")

  // It's damaged in study, on the walk, and then at the loom.
  for time in [10500ms, 3s, 0s] {
    take_turn(other, tab, () => {
      damage_strip(other, how: how)
      other.reload()
    })

    expect tab.count(css("#news p")) == 0
    wait(time)
    if tab.is_visible("Weave it from memory") { tab.click("Gold") }
  }

  tab.reload()
  expect says(tab, :picked_up) and on_loom(tab) == strip("YY")
  hand_in(tab)
  expect drawn(tab, "#wanted") == model
}

// Each leaves the cloth just as it was when the strip was uncovered.
type Ending = pace_changed | handed_in_and_discarded | dropped_and_pace_changed | replaced

fn end_strip(tab: BrowserTab, ending: Ending) {
  if ending is :dropped_and_pace_changed | :replaced { damage_strip(tab) }
  if ending != :pace_changed { tab.reload() }
  match ending {
    :pace_changed | :dropped_and_pace_changed => for button in ["5 seconds", "10 seconds"] {
      tab.click(button)
    }
    :handed_in_and_discarded => {
      hand_in(tab)
      for button in ["Next strip", "Start over", "Discard the cloth"] { tab.click(button) }
    }
    :replaced => tab.click("Uncover the strip")
  }
}

test "no damage brings back a strip that has ended, even in a tab that hasn't heard of its end" {
  set_time_limit(120s)
  (ending, later) = (Ending.all[each(0..Ending.all.size)], each("nothing", "damage", "drop"))
  tab = open_tab("/")
  other = open_beside(tab, true)
  model = json.encode(carry(tab))
  take_turn(other, tab, () => {
    end_strip(other, ending)
    if later != "nothing" { damage_strip(other) }
    if later == "drop" { other.reload() }
  })

  saved = saved_text(tab, :unfinished)
  tab.click("Gold")
  expect tab.is_visible("Strip 1 of 9") and tab.count(css("#news p")) == 1

  // It mustn't spoil what's saved for a newer strip, either.
  expect saved_text(tab, :unfinished) == saved and not (saved else "").contains(model)
}

test "a strip goes on when its copy is damaged and can't be saved again" {
  tab = open_tab("/")
  tab.click("Uncover the strip")
  damage_strip(tab)
  tab.set_storage_full(true)
  wait(14s)
  lay(tab, strip("YG"))
  expect on_loom(tab) == strip("YG")
}

test "a stale copy from the time of study gives no second look, and the loom is saved over it" {
  tab = open_tab("/")
  tab.click("Uncover the strip")
  in_study = saved_text(tab, :unfinished)
  wait(14s)
  lay(tab, strip("YG"))
  overwrite(tab, :unfinished, in_study)
  wait(10ms)
  tab.reload()
  expect tab.count(css("#model")) == 0 and on_loom(tab) == strip("YG")
}

test "damage to the mark of which strip is under way loses nothing, and isn't reported" {
  tab = open_tab("/")
  _ = carry(tab)
  lay(tab, strip("YG"))
  always(
    () => notices(tab).all(said => said == :picked_up),
    () => {
      overwrite(tab, :under_way, "\{")
      wait(100ms)
      lay(tab, strip("R"))
      tab.reload()
      expect says(tab, :picked_up) and on_loom(tab) == strip("YGR")
      wait(10s)
    },
  )
}
