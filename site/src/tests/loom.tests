// The loom's buttons.
import test_tabs { css, open_tab }
import ../rules/letters { strip }
import ../rules/recipe { shortest_recipe }
import ./helpers/player { carry, drawn, follow, hand_in, lay, on_loom }

with test_tabs

test "Reverse and Repeat add the blocks that they show" {
  tab = open_tab("/")
  _ = carry(tab)
  expect tab.is_disabled("Repeat") and tab.is_disabled("Reverse") and tab.is_disabled("Recolor")
  lay(tab, strip("YGR"))
  expect drawn(tab, "#reverse .swatch") == strip("RGY")
  tab.click("Reverse")
  tab.click("Block 5, green. Start the group here")
  expect tab.count(css(".grouped")) == 2
  expect drawn(tab, "#repeat .swatch") == strip("GY")
  tab.double_click("Repeat")
  expect on_loom(tab) == strip("YGR RGY GY GY")
  expect tab.texts(css("#progress")) == ["10 of 8 blocks woven"] and tab.is_disabled("Gold")
}

test "a group that's too long to copy says so, and can be shortened" {
  tab = open_tab("/")
  _ = carry(tab)
  lay(tab, strip("YGRBKW"))
  expect tab.texts(css("#group")) == ["Group of 6. There's no room to copy it."]
  expect tab.is_disabled("Repeat")
  for _ in 0..3 { tab.click("Shorter group") }
  tab.click("Longer group")
  tab.click("Repeat")
  expect on_loom(tab) == strip("YG RBKW RBKW")
}

test "Recolor adds the chosen copy, or nothing if it's canceled" {
  tab = open_tab("/")
  _ = carry(tab)
  lay(tab, strip("YYG"))
  tab.click("Recolor")
  tab.press("escape")
  expect on_loom(tab) == strip("YYG")
  tab.click("Recolor")
  tab.click("Change green")
  expect drawn(tab, ".choices > :first-child .swatch") == strip("GGY")
  expect tab.is_visible("green and gold swapped")
  tab.click("red in place of green")
  expect on_loom(tab) == strip("YYG YYR")
}

test "Undo takes back a whole step, and Unpick one block" {
  tab = open_tab("/")
  _ = carry(tab)
  lay(tab, strip("YGR"))
  tab.click("Repeat")
  tab.click("Undo")
  expect on_loom(tab) == strip("YGR")
  tab.click("Redo")
  tab.click("Unpick one")
  expect on_loom(tab) == strip("YGR YG")
}

test "an answer gets the same score from the copying buttons as block by block" {
  tab = open_tab("/")
  model = carry(tab)
  if each(true, false) { follow(tab, shortest_recipe(model)) } else { lay(tab, model) }
  hand_in(tab, noticed: each(true, false))
  expect tab.texts(css("#verdict, #errors"))
    == ["You carried 8 of 8 blocks and 4 of 4 ideas", "No errors"]
}

test "the next strip starts on an empty loom, with nothing to undo" {
  tab = open_tab("/")
  lay(tab, carry(tab))
  hand_in(tab)
  tab.click("Next strip")
  expect tab.is_visible("Strip 2 of 9")
  expect tab.texts(css("#assignment")) == ["Easy: 16 blocks, made in 4 steps."]
  expect carry(tab).size == 16
  expect on_loom(tab).is_empty() and tab.is_disabled("Undo")
}

test "Undo brings a step's group back with it, and picking a block is no step to undo" {
  tab = open_tab("/")
  _ = carry(tab)
  lay(tab, strip("YGR"))
  tab.click("Block 2, green. Start the group here")
  for (button, woven, group) in [
    ("Repeat", "YGRGR", "GR"),
    ("Undo", "YGR", "GR"),
    ("Undo", "YG", "YG"),
    ("Redo", "YGR", "GR"),
  ] {
    tab.click(button)
    expect on_loom(tab) == strip(woven) and tab.texts(css("#group strong")) == ["Group of 2."]
    expect drawn(tab, "#repeat .swatch") == strip(group)
  }
}
