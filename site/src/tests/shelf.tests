// The finished cloths that the browser keeps.
import test_tabs { css }
import ../rules/cloth { Attempt, Cloth }
import ../rules/sample { cloth_of, sample_attempts, sample_cloth }
import ./helpers/player { carry, hand_in }
import ./helpers/saved { open_with }

with test_tabs

test "a finished cloth is kept, and can be opened again" {
  tab = open_with(sample_cloth(:nine, 9))
  tab.click("Weave another cloth")
  tab.reload()
  expect tab.texts(css(".shelf span")) == ["89 of 108 blocks and 44 of 54 ideas"]
  tab.click(css(".shelf button"))
  expect tab.texts(css("#by-steps dd")) == ["97%", "89%", "61%"]
  expect tab.count(css(".cloth [data-dye]")) == 89
  tab.click("Back to weaving")
  expect tab.is_visible("Strip 1 of 9")
}

test "starting a cloth keeps the earlier ones, whether or not the last was finished" {
  tab = open_with(sample_cloth(:nine, 9), shelf: List.filled(2, sample_cloth(:nine, 9)))
  tab.click("Weave another cloth")
  expect tab.count(css(".shelf button")) == 3
  _ = carry(tab)
  hand_in(tab)
  tab.click("Next strip")
  tab.click("Start over")
  tab.click("Discard the cloth")
  tab.reload()
  expect tab.is_visible("Strip 1 of 9") and tab.count(css(".shelf button")) == 3
}

test "each cloth on the shelf has its own pace, and opens its own results" {
  forgotten = sample_attempts().map(attempt => Attempt { ..attempt, answer: [] })
  shelf: List<Cloth> = [cloth_of(:nine, forgotten, pace: :quick), sample_cloth(:nine, 9)]
  tab = open_with(Cloth(:quick), shelf: shelf)
  expect tab.texts(css(".shelf small")) == ["5 seconds", "10 seconds"]
  tab.click(css(".shelf button:last-child"))
  expect tab.texts(css("#totals")) == ["You carried 89 of 108 blocks and 44 of 54 ideas."]
  tab.click("Back to weaving")
  tab.click(css(".shelf button:first-child"))
  expect tab.texts(css("#totals")) == ["You carried 0 of 108 blocks and 0 of 54 ideas."]
}

test "both kinds share the shelf of twelve, which says which each is" {
  set_time_limit(120s)
  tab = open_with(sample_cloth(:paired, 8), shelf: List.filled(12, sample_cloth(:nine, 9)))
  expect not tab.is_visible("Weave a paired cloth")
  tab.click("Weave another cloth")
  expect tab.texts(css(".shelf strong"))
    == ["Paired cloth"] + List<Text>.filled(11, "Cloth of nine")
  tab.click(css(".shelf button:first-child"))
  expect tab.texts(css("#finding")) == ["These strips were too easy to tell"]
  expect tab.count(css(".cloth .guided")) == 4
}
