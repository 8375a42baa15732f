// The weaver's strip: which one it is, and how long it's in sight.
import test_tabs { css, open_tab, role, wait }
import ../rules/dye { Dye, is_same_pattern, spell }
import ../rules/letters { strip }
import ../rules/recipe { shortest_recipe }
import ../rules/sample { sample_cloth }
import ./helpers/player { carry, drawn, hand_in }
import ./helpers/saved { open_with, reload_without_strip }

with test_tabs

test "the strip is as it was announced, and is on the page only while it's studied" {
  tab = open_tab("/")
  expect tab.texts(css("#assignment")) == ["Easy: 8 blocks, made in 4 steps."]
  expect tab.count(css("[data-dye]")) == tab.count(css(".example [data-dye]"))
  tab.click("Uncover the strip")
  model = drawn(tab, "#model .warp")
  expect model.size == 8 and shortest_recipe(model).size == 4
  expect tab.attribute(css("#model"), "aria-label") == "The weaver's strip: {spell(model)}"
  wait(9s)
  expect tab.texts(role(:timer)) == ["1 second left"]
  wait(1s)
  expect tab.is_visible("Crossing the courtyard…") and tab.count(css("[data-dye]")) == 0
  wait(3s)
  expect tab.is_visible("Weave it from memory") and tab.count(css("#model")) == 0
}

test "at the loom, the page is the same whichever strip was studied" {
  (one, other) = (open_tab("/"), open_tab("/", browser: "other"))
  expect carry(one) != carry(other)
  for button in ["Gold", "Repeat", "Recolor", "Cancel", "Finish the strip"] {
    one.click(button)
    other.click(button)
    expect one.screen() == other.screen()
    for dye in Dye.all {
      blocks = css("[data-dye={dye.name}]")
      expect one.count(blocks) == other.count(blocks)
    }
  }
}

test "the quick pace gives five seconds" {
  tab = open_tab("/")
  tab.click("5 seconds")
  tab.click("Uncover the strip")
  expect tab.texts(role(:timer)) == ["5 seconds left"]
  wait(5s)
  expect tab.is_visible("Crossing the courtyard…")
}

test "with no clock, the player crosses when they like, but not by a double click" {
  tab = open_tab("/")
  tab.click("No clock")
  tab.click("Uncover the strip")
  expect tab.is_disabled("Cross the courtyard")
  wait(1m)
  tab.click("Cross the courtyard")
  expect tab.is_visible("Crossing the courtyard…")
}

test "the clock waits while the tab is hidden" {
  tab = open_tab("/")
  tab.click("Uncover the strip")
  wait(2s)
  tab.hide()
  wait(30s)
  tab.show()
  expect tab.texts(role(:timer)) == ["8 seconds left"]
}

test "each strip gets the whole time, whatever the last one took" {
  tab = open_tab("/")
  _ = carry(tab)
  hand_in(tab)
  tab.click("Next strip")
  tab.click("Uncover the strip")
  expect tab.texts(role(:timer)) == ["10 seconds left"]
}

test "the courtyard shows where the player is, and hangs up only the strips that are sewn" {
  tab = open_with(sample_cloth(:nine, 2))
  expect tab.name_of(css("#courtyard")).ends_with("You stand by the weaver's loom.")
  tab.click("Uncover the strip")
  wait(11s)
  expect tab.name_of(css("#courtyard")).ends_with("You're walking across it.")
  wait(2s)
  expect tab.name_of(css("#courtyard")).ends_with("You sit at your own loom.")
  expect tab.count(css("#courtyard .band")) == 2
  hand_in(tab)
  expect tab.count(css("#courtyard .band")) == 3
}

test "each strip that's invented for a pair's second place is guided, and unlike its first" {
  set_time_limit(120s)
  tab = open_with(sample_cloth(:paired, 1))
  for _ in 0..8 {
    tab.click("Uncover the strip")
    model = drawn(tab, "#model .warp")
    expect model.size == 12 and shortest_recipe(model).size == 6
    expect tab.count(css("#model .guide")) == 1
    expect not is_same_pattern(model, strip("GYRB BRYG GYRB"))
    reload_without_strip(tab)
  }
}
