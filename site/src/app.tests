import test_tabs { css, open_tab, role, wait }
import ./player { drawn }
import ./rules/dye { spell }
import ./rules/recipe { shortest_recipe }

with test_tabs

test "the strip is as it was announced, and is on the page only while it's studied" {
  tab = open_tab("/")
  expect tab.texts(css("#assignment")) == ["Easy: 8 blocks, made in 4 steps."]
  expect tab.count(css("[data-dye]")) == 0
  tab.click("Uncover the strip")
  model = drawn(tab, "#model .warp")
  expect model.size == 8 and shortest_recipe(model).size == 4
  expect tab.attribute(css("#model"), "aria-label") == "The weaver's strip: {spell(model)}"
  wait(9s)
  expect tab.texts(role(:timer)) == ["1 second left"]
  wait(1s)
  expect tab.is_visible("Crossing the courtyard…") and tab.count(css("[data-dye]")) == 0
  wait(3s)
  expect tab.is_visible("Weave it from memory") and tab.count(css("#model")) == 0
}

test "the quick pace gives five seconds" {
  tab = open_tab("/")
  tab.click("5 seconds")
  tab.click("Uncover the strip")
  expect tab.texts(role(:timer)) == ["5 seconds left"]
  wait(5s)
  expect tab.is_visible("Crossing the courtyard…")
}

test "with no clock, the player crosses when they like, but not by a double click" {
  tab = open_tab("/")
  tab.click("No clock")
  tab.click("Uncover the strip")
  expect tab.is_disabled("Cross the courtyard")
  wait(1m)
  tab.click("Cross the courtyard")
  expect tab.is_visible("Crossing the courtyard…")
}

test "the clock waits while the tab is hidden" {
  tab = open_tab("/")
  tab.click("Uncover the strip")
  wait(2s)
  tab.hide()
  wait(30s)
  tab.show()
  expect tab.texts(role(:timer)) == ["8 seconds left"]
}
