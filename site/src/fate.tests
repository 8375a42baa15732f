// What becomes of the strip that a tab has open, whatever happens to its saved copy meanwhile.
import json
import test_tabs { BrowserTab, css, open_tab, wait }
import ./rules/letters { strip }
import ./rules/sample { loom_of, sample_cloth, saved_unfinished }
import ./tests/helpers/player { carry, drawn, hand_in, lay, on_loom }
import ./tests/helpers/said { Said, says }
import ./tests/helpers/saved { Damage, damage_strip, open_beside, open_with, overwrite, saved_text, take_turn }

with test_tabs

test "damage never costs a tab its strip, wherever the player has got to and whoever finds it" {
  set_time_limit(120s)
  (how, is_frozen) = (Damage.all[each(0..Damage.all.size)], each(true, false))
  tab = open_tab("/")
  other = open_beside(tab, is_frozen)
  tab.click("Uncover the strip")
  model = drawn(tab, "#model .warp")

  // It's damaged in study, on the walk, and then at the loom.
  for time in [10500ms, 3s, 0s] {
    take_turn(other, tab, () => {
      damage_strip(other, how: how)
      other.reload()
    })

    expect tab.count(css("#news p")) == 0
    wait(time)
    if tab.is_visible("Weave it from memory") { tab.click("Gold") }
  }

  tab.reload()
  expect says(tab, :picked_up) and on_loom(tab) == strip("YY")
  hand_in(tab)
  expect drawn(tab, "#wanted") == model
}

// Each leaves the cloth just as it was when the strip was uncovered.
type Ending = pace_changed | handed_in_and_discarded | dropped_and_pace_changed | replaced

fn end_strip(tab: BrowserTab, ending: Ending) {
  if ending is :dropped_and_pace_changed | :replaced { damage_strip(tab) }
  if ending != :pace_changed { tab.reload() }
  match ending {
    :pace_changed | :dropped_and_pace_changed => for button in ["5 seconds", "10 seconds"] {
      tab.click(button)
    }
    :handed_in_and_discarded => {
      hand_in(tab)
      for button in ["Next strip", "Start over", "Discard the cloth"] { tab.click(button) }
    }
    :replaced => tab.click("Uncover the strip")
  }
}

test "no damage brings back a strip that has ended, even in a tab that hasn't heard of its end" {
  set_time_limit(120s)
  (ending, later) = (Ending.all[each(0..Ending.all.size)], each("nothing", "damage", "drop"))
  tab = open_tab("/")
  other = open_beside(tab, true)
  model = json.encode(carry(tab))
  take_turn(other, tab, () => {
    end_strip(other, ending)
    if later != "nothing" { damage_strip(other) }
    if later == "drop" { other.reload() }
  })

  saved = saved_text(tab, :unfinished)
  tab.click("Gold")
  expect tab.is_visible("Strip 1 of 9") and tab.count(css("#news p")) == 1

  // It mustn't spoil what's saved for a newer strip, either.
  expect saved_text(tab, :unfinished) == saved and not (saved else "").contains(model)
}

test "a strip goes on when its copy is damaged and can't be saved again" {
  tab = open_tab("/")
  tab.click("Uncover the strip")
  damage_strip(tab)
  tab.set_storage_full(true)
  wait(14s)
  lay(tab, strip("YG"))
  expect on_loom(tab) == strip("YG")
}

test "a tab that was frozen in study gets no second look by saving that over the damage" {
  tab = open_tab("/")
  tab.click("Uncover the strip")
  in_study = saved_text(tab, :unfinished)
  wait(14s)
  lay(tab, strip("YG"))
  overwrite(tab, :unfinished, in_study)
  wait(10ms)
  tab.reload()
  expect tab.count(css("#model")) == 0 and on_loom(tab) == strip("YG")
}

// What another tab does, with this many strips sewn before the one that's under way.
table Errand   | sewn: Int | model: Str       | is_handed_in: Bool | buttons: List<Text> {
  hand_in      | 0         | "YGGY YGGY"      | true               | []
  uncover_next | 3         | "GYRB BRYG GYRB" | true               | ["Next strip", "Uncover the strip"]
  shelve       | 8         | "YGRBKWGY"       | true               | ["See your cloth", "Weave another cloth"]
  change_kind  | 0         | "YGGY YGGY"      | false              | ["Paired cloth", "Cloth of nine"]
  discard      | 3         | "GYRB BRYG GYRB" | false              | ["Start over", "Discard the cloth"]
}

test "a tab says that its strip was handed in exactly if it was, and otherwise that it's set aside" {
  set_time_limit(120s)
  (errand, is_frozen) = (Errand.all[each(0..Errand.all.size)], each(true, false))

  // The cloth on the shelf has the very same strips, which mustn't be taken for this one.
  cloth = sample_cloth(:nine, errand.sewn)
  model = errand.model
  kept = saved_unfinished(cloth, model, :weaving(loom_of(strip(model).size, "")))
  tab = open_with(cloth, shelf: [sample_cloth(:nine, 9)])
  other = open_beside(tab, is_frozen)
  overwrite(tab, :unfinished, kept)
  tab.reload()
  take_turn(other, tab, () => {
    if errand.is_handed_in {
      other.click("Uncover the strip")
      hand_in(other)
    }

    for button in errand.buttons { other.click(button) }
  })

  if is_frozen { tab.click("Gold") }
  expect tab.texts(css("#news p"))
    == [(if errand.is_handed_in { Said.handed_in } else { Said.set_aside }).words]
}
