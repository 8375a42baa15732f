// Handing a strip in, and the review of it.
import test_tabs { css, open_tab, wait }
import ../rules/dye { Dye, spell }
import ../rules/letters { strip }
import ../rules/recipe { shortest_recipe }
import ../rules/sample { sample_cloth }
import ./helpers/player { carry, drawn, hand_in, lay, on_loom }
import ./helpers/saved { open_with }

with test_tabs

test "finishing too soon gets a warning, and a way back" {
  tab = open_tab("/")
  _ = carry(tab)
  lay(tab, strip("Y"))
  tab.click("Finish the strip")
  expect tab.is_visible("Your strip has 1 block, and the weaver's had 8.")
  tab.click("Keep weaving")
  lay(tab, strip("G"))
  expect on_loom(tab) == strip("YG")
}

test "every strip is confirmed, with a warning if it's short, but only a plain one asks about noticing" {
  (sewn, is_guided) = each((0, false), (1, true))
  tab = open_with(sample_cloth(:paired, sewn))
  model = carry(tab)
  lay(tab, model[..11])
  tab.click("Finish the strip")
  expect tab.is_visible("Did you notice a structure?") == not is_guided
  expect tab.is_visible("Hand in this strip?") == is_guided
  expect tab.texts(css("dialog .alert")) == ["Your strip has 11 blocks, and the weaver's had 12."]
  tab.click("Keep weaving")
  lay(tab, model[11..])
  expect on_loom(tab) == model
  tab.click("Finish the strip")
  expect tab.count(css("dialog .alert")) == 0
  tab.click(if is_guided { "Hand it in" } else { "Yes, I saw how it was made" })
  expect tab.texts(css("#verdict")) == ["You carried 12 of 12 blocks and 6 of 6 ideas"]
  tab.reload()
  expect tab.is_visible("Strip {sewn + 2} of 8")
}

test "leaving out the first block is one error, and the rest line up" {
  tab = open_tab("/")
  model = carry(tab)
  lay(tab, model[1..])
  hand_in(tab)
  expect tab.texts(css("#verdict, #errors"))
    == ["You carried 7 of 8 blocks and 3 of 4 ideas", "1 error: 1 left out"]
  expect tab.texts(css("#marks span")).join("") == "−✓✓✓✓✓✓✓"
  expect drawn(tab, "#wanted") == model and drawn(tab, "#woven") == model[1..]
  expect tab.texts(css(".ideas .lost .step")) == ["Lay {model[0].name}"]
  expect drawn(tab, ".ideas li:nth-child(2) .so-far") == model[..2]
  expect drawn(tab, ".ideas li:nth-child(4) .so-far") == model
}

test "the review tells a wrong block from an extra one, and underlines each copied group" {
  tab = open_tab("/")
  model = carry(tab)
  unused =
    Dye.all.first_where(dye => not model.has(dye)) else panic("four steps can't use six dyes")
  lay(tab, [unused] + model[1..] + [unused])
  hand_in(tab)
  expect tab.texts(css("#marks span")).join("") == "×✓✓✓✓✓✓✓+"
  expect tab.texts(css("#errors")) == ["2 errors: 1 wrong, 1 extra"]
  for i, step in shortest_recipe(model) {
    expect tab.count(css(".ideas li:nth-child({i + 1}) .source")) == step.group_size()
  }
}

test "the review says which ideas were carried with a stand-in, and which it lost" {
  tab = open_with(sample_cloth(:nine, 1))

  // A test's random numbers are the same on every run.
  expect carry(tab) == strip("RGRGRGRG GRGRGRGR")
  is_whole = each(true, false)
  lay(tab, strip(if is_whole { "YGYGYGYG GYGYGYGY" } else { "YGYGYGYG GYGYGYG" }))
  hand_in(tab)
  expect tab.texts(css(".ideas .step")) == [
    "Lay red",
    "Lay green",
    "Repeat the last 2 another 3 times Carried with gold for red",
    if is_whole { "Reverse the last 8 Carried with gold for red" } else { "Reverse the last 8" },
  ]
  expect tab.count(css(".ideas .lost")) == (if is_whole { 1 } else { 2 })
  expect tab.texts(css("#verdict"))
    == ["You carried 8 of 16 blocks and {if is_whole { 3 } else { 2 }} of 4 ideas"]
}

test "a screen reader hears both strips in the review, and which ideas were lost" {
  tab = open_tab("/")
  model = carry(tab)
  lay(tab, model[1..])
  hand_in(tab)
  expect tab.name_of(css("#wanted")) == spell(model)
  expect tab.name_of(css("#woven")) == "Yours: {spell(model[1..])}"
  expect tab.name_of(css(".ideas li:first-child .outcome")) == "Lost"
  expect tab.name_of(css(".ideas li:last-child .outcome")) == "Carried"
}

test "a full loom takes no more blocks, and its two extra ones cost only the last idea" {
  tab = open_with(sample_cloth(:nine, 2), unfinished: ("YKR YKR YKR YKR", :crossing))
  wait(3s)
  lay(tab, strip("YKR"))
  for _ in 0..3 { tab.click("Repeat") }
  lay(tab, strip("GG"))
  tab.press("1")
  expect on_loom(tab) == strip("YKR YKR YKR YKR GG")
  tab.click("Finish the strip")
  expect tab.is_visible("Your strip has 14 blocks, and the weaver's had 12.")
  tab.click("Yes, I saw how it was made")
  expect tab.texts(css("#verdict, #errors"))
    == ["You carried 12 of 12 blocks and 3 of 4 ideas", "2 errors: 2 extra"]
  expect tab.texts(css(".ideas .lost .step")) == ["Repeat the last 3 another 3 times"]
}
