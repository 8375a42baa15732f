// Weaving from the keyboard.
import test_tabs { BrowserTab, css, open_tab, role, wait }
import ../rules/letters { strip }
import ./helpers/player { carry, on_loom }

with test_tabs

test "the keys weave at the loom, and do nothing before the player gets there" {
  tab = open_tab("/")
  tab.press("enter")
  tab.press("6")
  wait(1s)
  tab.press("enter")
  tab.press("6")
  wait(3s)
  for key in "1 2 3 v right right right right left r backspace 4 control+z".words() {
    tab.press(key)
  }

  expect on_loom(tab) == strip("YGR RGY RG")
  tab.press("f")
  tab.press("5")
  tab.click("Keep weaving")
  expect on_loom(tab) == strip("YGR RGY RG")
}

test "the keys redo and recolor" {
  tab = open_tab("/")
  _ = carry(tab)
  for key in "1 2 control+z control+shift+z c".words() { tab.press(key) }
  tab.click("red in place of gold")
  expect on_loom(tab) == strip("YG RG")
}

fn listed_commands(tab: BrowserTab) -> List<Text> {
  tab.click("Keys")
  commands = tab.texts(css("dialog dt"))
  tab.click("Close")
  commands
}

test "the keys weave in practice too, but only a real strip has one to finish it" {
  tab = open_tab("/")
  tab.click("Practice at the loom")
  for key in "1 2 3 r r r".words() { tab.press(key) }
  expect tab.texts(css("#hint")) == ["That's it: 12 blocks from 4 ideas."]
  tab.press("f")
  expect tab.count(role(:dialog)) == 0
  in_practice = listed_commands(tab)
  expect in_practice.size == 14

  tab.reload()
  _ = carry(tab)
  expect listed_commands(tab) == in_practice + ["Finish the strip"]
}
