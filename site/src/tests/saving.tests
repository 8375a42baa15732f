// Storage that's full, and cloths that earlier versions of the page saved.
import json
import test_tabs { css, open_tab, wait }
import ../rules/cloth { Attempt }
import ../rules/letters { strip }
import ../rules/sample { cloth_of, sample_attempts }
import ./helpers/player { carry, drawn, hand_in, lay, on_loom }
import ./helpers/said { notices }
import ./helpers/saved { open_with, open_with_text }

with test_tabs

test "the game goes on when nothing can be saved" {
  tab = open_tab("/")
  tab.set_storage_full(true)
  for number in 2..=3 {
    _ = carry(tab)
    hand_in(tab)
    tab.click("Next strip")
    expect tab.is_visible("Strip {number} of 9")
  }
}

test "the loom works when nothing can be saved" {
  tab = open_tab("/")
  is_full_at_first = each(true, false)
  tab.set_storage_full(is_full_at_first)
  model = carry(tab)
  tab.set_storage_full(true)
  lay(tab, model + strip("R"))
  tab.click("Undo")
  hand_in(tab)
  expect tab.texts(css("#verdict")) == ["You carried 8 of 8 blocks and 4 of 4 ideas"]
}

test "the warning of a failed save stays until a save succeeds, and that one has every block" {
  tab = open_tab("/")
  _ = carry(tab)
  tab.set_storage_full(true)
  lay(tab, strip("Y"))
  expect notices(tab) == [:unsaved]
  tab.set_storage_full(false)
  wait(10s)
  expect notices(tab) == [:unsaved]
  lay(tab, strip("G"))
  expect notices(tab).is_empty()
  tab.reload()
  expect on_loom(tab) == strip("YG")
}

test "a cloth that the page's first version saved is still read" {
  model = `["gold","green","green","gold","gold","green","green","gold"]`
  attempt = `{"model":` + model + `,"answer":["gold","green"],"noticed":true}`
  tab = open_with_text(`{"cloth":{"pace":"quick","strips":[` + attempt + `]},"finished":[]}`)
  expect tab.texts(css("#totals")) == ["You've carried 2 of 8 blocks and 2 of 4 ideas."]
}

// A cloth as the page saved it before there were kinds or guides.
fn saved_before_kinds(pace: Str, attempts: [Attempt]) -> Text {
  strips = attempts.map(
    it => json.fill(`{"model":?,"answer":?,"noticed":?}`, it.model, it.answer, it.noticed)
  )
  "\{\"pace\":\"{pace}\",\"strips\":[{strips.join(",")}]}"
}

test "cloths that were saved before there were kinds are cloths of nine, and lead to a paired one" {
  set_time_limit(120s)
  begun = saved_before_kinds("quick", sample_attempts()[..3])
  whole = saved_before_kinds("steady", sample_attempts())
  tab = open_with_text("\{\"cloth\":{begun},\"finished\":[{whole},{whole}]}")
  expect tab.is_visible("Strip 4 of 9") and tab.count(css("#unreadable")) == 0
  expect tab.texts(css("#totals")) == ["You've carried 35 of 36 blocks and 11 of 12 ideas."]
  expect tab.texts(css(".shelf span")) == List.filled(2, "89 of 108 blocks and 44 of 54 ideas")
  for number in 4..=9 {
    _ = carry(tab)
    hand_in(tab)
    tab.click(if number < 9 { "Next strip" } else { "See your cloth" })
  }

  tab.click("Weave a paired cloth")
  expect tab.texts(css(".shelf strong")) == List.filled(3, "Cloth of nine")
  expect tab.is_visible("Strip 1 of 8")
  expect tab.texts(css("[aria-pressed=true]")) == ["Paired cloth", "5 seconds"]
}

test "a saved cloth is shown by today's rules for ideas" {
  var attempts = sample_attempts()[..6].list()
  attempts[2].answer = strip("YBR YBR YBR YBR")
  attempts[4] = Attempt { model: strip("RWG GWR B G"), answer: strip("RWGG"), noticed: true }
  attempts[5] = Attempt {
    model: strip("YGRB BRGY YGRBBRGY"),
    answer: strip("YGRB YGRBBRGY"),
    noticed: true,
  }

  tab = open_with(cloth_of(:nine, attempts))
  expect tab.texts(css(".cloth .ideas")).join(",").replace(" ideas", "")
    == "4/4,4/4,3/4,5/6,3/6,5/6"
  expect drawn(tab, ".cloth li:nth-child(5) .band") == strip("RWGG")
  expect tab.count(css(".cloth li:nth-child(5) .band > :nth-child(8) .hole")) == 1
  for place in 5..=8 {
    expect tab.count(css(".cloth li:last-child .band > :nth-child({place}) .hole")) == 1
  }
}
