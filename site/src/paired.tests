// Choosing a paired cloth, and weaving it.
import json
import test_tabs { css, open_tab }
import ./rules/cloth { Attempt }
import ./rules/recipe { shortest_recipe }
import ./rules/sample { sample_attempts, sample_cloth }
import ./tests/helpers/player { carry, hand_in, lay }
import ./tests/helpers/saved { open_with, open_with_text }

with test_tabs

test "cloths that were saved before there were kinds are cloths of nine, and lead to a paired one" {
  set_time_limit(120s)
  begun = saved_before_kinds("quick", sample_attempts()[..3])
  whole = saved_before_kinds("steady", sample_attempts())
  tab = open_with_text("\{\"cloth\":{begun},\"finished\":[{whole},{whole}]}")
  expect tab.is_visible("Strip 4 of 9") and tab.count(css("#unreadable")) == 0
  expect tab.texts(css("#totals")) == ["You've carried 35 of 36 blocks and 11 of 12 ideas."]
  expect tab.texts(css(".shelf span")) == List.filled(2, "89 of 108 blocks and 44 of 54 ideas")
  for number in 4..=9 {
    _ = carry(tab)
    hand_in(tab)
    tab.click(if number < 9 { "Next strip" } else { "See your cloth" })
  }

  tab.click("Weave a paired cloth")
  expect tab.texts(css(".shelf strong")) == List.filled(3, "Cloth of nine")
  expect tab.is_visible("Strip 1 of 8")
  expect tab.texts(css("[aria-pressed=true]")) == ["Paired cloth", "5 seconds"]
}

test "a newcomer has a cloth of nine, and sees a sample guide on choosing a paired one" {
  tab = open_tab("/")
  expect tab.texts(css("[aria-pressed=true]")) == ["Cloth of nine", "10 seconds"]
  expect tab.count(css("#sample, #guidance")) == 0
  tab.click("Paired cloth")
  tab.click("5 seconds")
  tab.reload()
  expect tab.is_visible("Strip 1 of 8")
  expect tab.texts(css("[aria-pressed=true]")) == ["Paired cloth", "5 seconds"]
  expect tab.texts(css("#sample .hint")) == ["Recolor green → blue", "Reverse", "Repeat ×2"]
  expect tab.texts(css("#sample .guide-words li")).size == 3
  tab.click("Cloth of nine")
  expect tab.is_visible("Strip 1 of 9") and tab.count(css("#sample")) == 0
}

test "a whole paired cloth is as it's announced, and its kind is fixed and then carries over" {
  set_time_limit(120s)
  tab = open_tab("/")
  tab.click("Paired cloth")
  var met = List<Text>()
  for number in 1..=8 {
    expect tab.is_visible("Strip {number} of 8")
    expect tab.is_visible("Cloth of nine") == (number == 1)
    expect tab.is_visible("A sample guide") == (number == 1)
    announced = tab.texts(css("#guidance strong")).join("")
    model = carry(tab)
    met.push("{announced} {model.size} in {shortest_recipe(model).size}")
    if announced == "Guided:" {
      lay(tab, model[..3])
      tab.click("Finish the strip")
      tab.click("Hand it in")
    } else {
      hand_in(tab)
    }

    tab.click(if number < 8 { "Next strip" } else { "See your cloth" })
  }

  expect met[..4] == ["Plain: 12 in 6", "Guided: 12 in 6", "Guided: 16 in 6", "Plain: 16 in 6"]
  expect met[4..] == ["Guided: 12 in 8", "Plain: 12 in 8", "Plain: 16 in 8", "Guided: 16 in 8"]
  expect tab.texts(css("#finding")) == ["You carried 12 more blocks with a guide"]
  expect tab.texts(css("#by-notice dt")) == ["Yes, 4 strips", "No, 0 strips"]
  tab.click("Weave another cloth")
  expect tab.is_visible("Strip 1 of 8") and tab.is_visible("Cloth of nine")
}

test "random clicking breaks nothing in a paired cloth" {
  set_time_limit(120s)
  tab = open_with(sample_cloth(:paired, each(1, 7)))
  _ = carry(tab)
  tab.run_random_steps(80)
}

// A cloth as the page saved it before there were kinds or guides.
fn saved_before_kinds(pace: Str, attempts: [Attempt]) -> Text {
  strips = attempts.map(
    it => json.fill(`{"model":?,"answer":?,"noticed":?}`, it.model, it.answer, it.noticed)
  )
  "\{\"pace\":\"{pace}\",\"strips\":[{strips.join(",")}]}"
}
