// The player is told when their saved cloths can't be read.
import test_tabs { becomes_true, css, wait }
import ./rules/cloth { Cloth }
import ./rules/letters { strip }
import ./rules/sample { loom_of, sample_cloth, saved_chest, saved_unfinished }
import ./tests/helpers/player { drawn, hand_in, on_loom }
import ./tests/helpers/said { says }
import ./tests/helpers/saved { damaged, open_with, open_with_text, overwrite, saved_text, unread_chest }

with test_tabs

// Two finished cloths and a new one, with the last character cut off.
fn damaged_chest() -> Text {
  damaged(saved_chest(Cloth(:steady), shelf: List.filled(2, sample_cloth(:nine, 9))))
}

test "a first strip carries on beside the warning that the cloths can't be read" {
  kept = saved_unfinished(Cloth(:steady), "YGGY YGGY", :weaving(loom_of(8, "YG")))
  tab = open_with_text(damaged_chest(), unfinished: kept)
  expect says(tab, :unreadable) and says(tab, :picked_up) and on_loom(tab) == strip("YG")
  tab.reload()
  wait(1m)
  expect says(tab, :unreadable) and on_loom(tab) == strip("YG")
  hand_in(tab)
  expect not says(tab, :unreadable) and drawn(tab, "#wanted") == strip("YGGY YGGY")
  expect unread_chest(tab) == damaged_chest()
  tab.reload()
  expect not says(tab, :unreadable) and tab.count(css(".cloth li")) == 1
}

// Each button, or else the time, takes the player to a screen with this heading.
const tour: List<(Text?, Text)> = [
  (some("Practice at the loom"), "Practice 1 of 3"),
  (some("Leave practice"), "Strip 1 of 9"),
  (some("Uncover the strip"), "Study the strip"),
  (none, "Crossing the courtyard…"),
  (none, "Weave it from memory"),
  (some("Gold"), "Weave it from memory"),
]

test "on every screen, there's a warning exactly while what's saved of the cloths is damaged" {
  set_time_limit(120s)
  (damaged_at, is_reloaded) = (each(0..tour.size), each(true, false))
  tab = open_with(Cloth(:steady), shelf: [sample_cloth(:nine, 9)])
  for i, (button, heading) in tour {
    if i == damaged_at {
      overwrite(tab, :chest, damaged_chest())
      if is_reloaded and button != some("Leave practice") { tab.reload() } else { wait(10ms) }
      expect says(tab, :unreadable)
    }

    if button is some(label) { tab.click(label) }
    expect becomes_true(11s, () => tab.has_text(css("h2"), heading))
    expect says(tab, :unreadable) == (saved_text(tab, :chest) == damaged_chest())
  }

  hand_in(tab)
  expect not says(tab, :unreadable)
}
