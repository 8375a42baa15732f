// The lessons in the loom's buttons.
import test_tabs { css, open_tab }
import ../rules/letters { strip }
import ./helpers/player { carry, drawn, lay, on_loom }

with test_tabs

test "each lesson's hint makes its strip, and practice adds nothing to the cloth" {
  tab = open_tab("/")
  tab.click("Practice at the loom")
  lay(tab, strip("YGR"))
  for _ in 0..3 { tab.click("Repeat") }
  expect tab.texts(css("#hint")) == ["That's it: 12 blocks from 4 ideas."]
  expect on_loom(tab) == drawn(tab, "#model .warp")

  tab.click("Next lesson")
  lay(tab, drawn(tab, "#model .warp")[..5])
  tab.click("Block 3, red. Start the group here")
  tab.click("Reverse")

  tab.click("Next lesson")
  lay(tab, drawn(tab, "#model .warp")[..3])
  tab.click("Recolor")
  tab.click("Change red")
  tab.click("blue in place of red")
  tab.click("Reverse")

  tab.click("Now from memory")
  expect tab.is_visible("Strip 1 of 9")
  _ = carry(tab)
  expect on_loom(tab).is_empty()
}

test "a lesson isn't passed by the wrong blocks, and leaves nothing to undo in the next try" {
  tab = open_tab("/")
  tab.click("Practice at the loom")
  lay(tab, strip("YGB"))
  for _ in 0..3 { tab.click("Repeat") }
  expect on_loom(tab).size == 12 and not tab.is_visible("Next lesson")
  tab.click("Leave practice")
  tab.click("Practice at the loom")
  expect on_loom(tab).is_empty() and tab.is_disabled("Undo")
}
