// An unfinished strip is kept through a reload.
import test_tabs { css, open_tab, role, wait }
import ../rules/letters { strip }
import ../rules/sample { sample_cloth }
import ./helpers/player { carry, drawn, hand_in, lay, on_loom }
import ./helpers/said { says }
import ./helpers/saved { open_with }

with test_tabs

test "a guided strip keeps its blocks and its group, and is sewn on as guided" {
  tab = open_with(sample_cloth(:paired, 2), unfinished: ("YGRB YKRB BRKY BRGY", :crossing))
  wait(3s)
  lay(tab, strip("YGRB YKRB"))
  tab.click("Block 5, gold. Start the group here")
  tab.reload()
  expect says(tab, :picked_up) and on_loom(tab) == strip("YGRB YKRB")
  expect tab.texts(css("#progress, #group strong")) == ["8 of 16 blocks woven", "Group of 4."]
  expect tab.is_disabled("Undo") and tab.is_disabled("Redo")
  expect tab.count(css("#model, .guide")) == 0

  tab.click("Block 1, gold. Start the group here")
  tab.click("Reverse")
  tab.click("Finish the strip")
  expect not tab.is_visible("Did you notice a structure?")
  tab.click("Hand it in")
  expect tab.texts(css("#verdict")) == ["You carried 16 of 16 blocks and 6 of 6 ideas"]
  tab.click("Next strip")
  expect tab.count(css(".cloth li:nth-child(3) .guided")) == 1
}

test "closing the page with a dialog open keeps the loom, and hands nothing in" {
  set_time_limit(120s)
  first = open_with(sample_cloth(:nine, 3), unfinished: ("GYRB BRYG GYRB", :crossing))
  wait(3s)
  lay(first, strip("GYRB BRYG GYRB"))
  first.click("Unpick one")
  first.click(each("Finish the strip", "Keys"))
  expect first.count(role(:dialog)) == 1
  first.close()

  tab = open_tab("/")
  expect tab.count(role(:dialog)) == 0 and on_loom(tab) == strip("GYRB BRYG GYR")
  expect tab.count(css("#courtyard .band")) == 3
  hand_in(tab)
  expect tab.texts(css("#verdict")) == ["You carried 11 of 12 blocks and 5 of 6 ideas"]
}

test "reloading an empty loom doesn't swap its strip" {
  tab = open_tab("/")
  model = carry(tab)
  for _ in 0..3 {
    tab.reload()
    expect tab.texts(css("#progress")) == ["0 of 8 blocks woven"] and on_loom(tab).is_empty()
  }

  hand_in(tab)
  expect drawn(tab, "#wanted") == model
  expect tab.texts(css("#verdict")) == ["You carried 0 of 8 blocks and 0 of 4 ideas"]
}

test "what's undone stays undone, and Undo goes back no further than the reload" {
  tab = open_tab("/")
  _ = carry(tab)
  lay(tab, strip("YGR"))
  tab.click("Undo")
  tab.reload()
  expect on_loom(tab) == strip("YG") and tab.is_disabled("Redo")
  tab.press("4")
  expect on_loom(tab) == strip("YGB")
  tab.click("Undo")
  expect on_loom(tab) == strip("YG") and tab.is_disabled("Undo")
}

test "a reload moves on from the review, and practice isn't kept" {
  tab = open_with(sample_cloth(:nine, 3))
  _ = carry(tab)
  hand_in(tab)
  tab.reload()
  expect tab.is_visible("Strip 5 of 9") and tab.is_visible("Ready when you are")
  expect tab.count(css(".cloth li")) == 4 and not says(tab, :picked_up)

  tab.click("Practice at the loom")
  lay(tab, strip("YGR"))
  tab.reload()
  expect tab.is_visible("Strip 5 of 9") and not says(tab, :picked_up)
  tab.click("Practice at the loom")
  expect on_loom(tab).is_empty()
}

test "study goes on with the same strip and guide, and the time that was left" {
  tab = open_with(sample_cloth(:paired, 1))
  tab.click("Uncover the strip")
  (model, guide) = (drawn(tab, "#model .warp"), tab.texts(css(".guide-words li")))
  wait(3500ms)
  tab.reload()
  expect says(tab, :picked_up) and tab.texts(role(:timer)) == ["6 seconds left"]
  expect drawn(tab, "#model .warp") == model and tab.texts(css(".guide-words li")) == guide
  wait(6s)
  expect tab.is_visible("Crossing the courtyard…")
}

test "quick reloads don't stop the clock" {
  tab = open_tab("/")
  tab.click("5 seconds")
  tab.click("Uncover the strip")
  for _ in 0..5 {
    expect tab.is_visible("Study the strip")
    wait(900ms)
    tab.reload()
  }

  expect tab.is_visible("Crossing the courtyard…") and tab.count(css("[data-dye]")) == 0
}

test "with no clock, study goes on until the player crosses, and then there's no way back" {
  tab = open_tab("/")
  tab.click("No clock")
  tab.click("Uncover the strip")
  model = drawn(tab, "#model .warp")
  tab.reload()
  wait(1m)
  expect drawn(tab, "#model .warp") == model
  tab.click("Cross the courtyard")
  wait(2s)
  tab.reload()
  expect says(tab, :picked_up) and tab.count(css("[data-dye]")) == 0
  wait(2s)
  expect tab.is_visible("Crossing the courtyard…")
  wait(1s)
  expect tab.is_visible("Weave it from memory")
}

test "a reload keeps the cloth and its pace, but gives no second look at a strip" {
  tab = open_tab("/")
  tab.click("5 seconds")
  lay(tab, carry(tab))
  hand_in(tab)
  tab.click("Next strip")
  _ = carry(tab)
  tab.reload()
  expect tab.is_visible("Weave it from memory") and tab.count(css("#model")) == 0
  hand_in(tab)
  tab.click("Next strip")
  expect tab.is_visible("Strip 3 of 9")
  tab.click("Uncover the strip")
  expect tab.texts(role(:timer)) == ["5 seconds left"]
}
