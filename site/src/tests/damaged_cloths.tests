// Saved cloths that can't be read are set aside, and the player is told.
import json
import test_tabs { becomes_true, css, open_tab, wait }
import ../rules/cloth { Attempt, Cloth }
import ../rules/letters { strip }
import ../rules/plan { plan_of_nine }
import ../rules/sample { exact_pairs, loom_of, sample_cloth, saved_chest, saved_unfinished }
import ./helpers/player { drawn, hand_in, on_loom }
import ./helpers/said { says }
import ./helpers/saved { damaged, open_with, open_with_text, overwrite, saved_text, unread_chest }

with test_tabs

test "a saved cloth that doesn't follow the plan is ignored" {
  attempt = `{"model":["red"],"answer":[],"noticed":true}`
  tab = open_with_text(`{"cloth":{"pace":"quick","strips":[` + attempt + "]}}")
  expect tab.is_visible("Strip 1 of 9")
}

test "a saved cloth with the plan's lengths, but not its steps, is ignored" {
  strips = plan_of_nine.map(it => Attempt {
    model: List.filled(it.length, :red),
    answer: [],
    noticed: true,
  })

  cloth = `{"pace":"quick","strips":` + json.encode(strips) + "}"
  tab = open_with_text(each(`{"cloth":` + cloth + "}", `{"finished":[` + cloth + "]}"))
  expect tab.is_visible("Strip 1 of 9") and tab.count(css(".shelf")) == 0
}

test "a saved shelf with an unfinished cloth is ignored, and its text is set aside" {
  saved = `{"finished":[{"pace":"quick","strips":[]}]}`
  tab = open_with_text(saved)
  expect tab.is_visible("Strip 1 of 9") and tab.count(css(".shelf")) == 0
  tab.click("No clock")
  expect unread_chest(tab) == saved
}

test "a saved paired cloth is damaged if it repeats a strip, or its guides or kind are wrong" {
  saved = saved_chest(sample_cloth(:paired, 2))
  second = json.encode(exact_pairs()[1].model)
  text: Text = each<Text>(
    saved,
    saved.replace(second, json.encode(strip("GYRB BRYG GYRB"))),
    saved.replace(second, json.encode(strip("KWYR RYWK KWYR"))),
    saved.replace(`"is_guided":true`, `"is_guided":false`),
    saved.replace(`"is_guided":false`, `"is_guided":true`),
    saved.replace("paired", "nine"),
    saved.replace("paired", "tripled"),
  )
  tab = open_with_text(text)
  expect tab.is_visible(if text == saved { "Strip 3 of 8" } else { "Strip 1 of 9" })
  expect tab.is_visible(css("#unreadable")) == (text != saved)
}

test "the player is told when their saved cloths can't be read" {
  saved = saved_chest(sample_cloth(:nine, 3), shelf: [sample_cloth(:nine, 9)])
  tab = open_with_text(damaged(saved))
  expect tab.texts(css("#unreadable")).size == 1
  tab.click("No clock")
  expect tab.count(css("#unreadable")) == 0
}

test "whatever is saved, the page shows its cloths or says that it can't" {
  saved = saved_chest(sample_cloth(:nine, 3), shelf: [sample_cloth(:nine, 9)])
  text: Text = each<Text>(
    saved,
    saved.replace("steady", "quick"),
    saved.replace("steady", "slow"),
    saved.replace("gold", "green"),
    saved.replace("true", "1"),
    saved.first_bytes(saved.size / 2),
    "[]",
    "",
  )

  // The text is there as the page opens, or else another tab saves it.
  tab = open_tab("/")
  expect tab.count(css("#unreadable")) == 0
  overwrite(tab, :chest, text)
  if each(true, false) { tab.reload() } else { wait(100ms) }
  shows_cloths = tab.is_visible("Strip 4 of 9") and tab.count(css(".shelf button")) == 1
  expect tab.is_visible(css("#unreadable")) == not shows_cloths
}

// Two finished cloths and a new one, with the last character cut off.
fn damaged_chest() -> Text {
  damaged(saved_chest(Cloth(:steady), shelf: List.filled(2, sample_cloth(:nine, 9))))
}

test "a first strip carries on beside the warning that the cloths can't be read" {
  kept = saved_unfinished(Cloth(:steady), "YGGY YGGY", :weaving(loom_of(8, "YG")))
  tab = open_with_text(damaged_chest(), unfinished: kept)
  expect says(tab, :unreadable) and says(tab, :picked_up) and on_loom(tab) == strip("YG")
  tab.reload()
  wait(1m)
  expect says(tab, :unreadable) and on_loom(tab) == strip("YG")
  hand_in(tab)
  expect not says(tab, :unreadable) and drawn(tab, "#wanted") == strip("YGGY YGGY")
  expect unread_chest(tab) == damaged_chest()
  tab.reload()
  expect not says(tab, :unreadable) and tab.count(css(".cloth li")) == 1
}

// Each button, or else the time, takes the player to a screen with this heading.
const tour: List<(Text?, Text)> = [
  (some("Practice at the loom"), "Practice 1 of 3"),
  (some("Leave practice"), "Strip 1 of 9"),
  (some("Uncover the strip"), "Study the strip"),
  (none, "Crossing the courtyard…"),
  (none, "Weave it from memory"),
  (some("Gold"), "Weave it from memory"),
]

test "on every screen, there's a warning exactly while what's saved of the cloths is damaged" {
  set_time_limit(120s)
  (damaged_at, is_reloaded) = (each(0..tour.size), each(true, false))
  tab = open_with(Cloth(:steady), shelf: [sample_cloth(:nine, 9)])
  for i, (button, heading) in tour {
    if i == damaged_at {
      overwrite(tab, :chest, damaged_chest())
      if is_reloaded and button != some("Leave practice") { tab.reload() } else { wait(10ms) }
      expect says(tab, :unreadable)
    }

    if button is some(label) { tab.click(label) }
    expect becomes_true(11s, () => tab.has_text(css("h2"), heading))
    expect says(tab, :unreadable) == (saved_text(tab, :chest) == damaged_chest())
  }

  hand_in(tab)
  expect not says(tab, :unreadable)
}
