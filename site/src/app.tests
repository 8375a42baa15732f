import test_tabs { BrowserTab, css, open_tab, role, wait }
import ./rules/cloth { Attempt, Cloth }
import ./rules/dye { Dye, spell }
import ./rules/letters { strip }
import ./rules/recipe { shortest_recipe }
import ./rules/sample { cloth_of, sample_attempts, sample_cloth }
import ./tests/helpers/player { carry, drawn, follow, hand_in, lay, on_loom }
import ./tests/helpers/saved { open_with, open_with_text }

with test_tabs

test "leaving out the first block is one error, and the rest line up" {
  tab = open_tab("/")
  model = carry(tab)
  lay(tab, model[1..])
  hand_in(tab)
  expect tab.texts(css("#verdict, #errors"))
    == ["You carried 7 of 8 blocks and 3 of 4 ideas", "1 error: 1 left out"]
  expect tab.texts(css("#marks span")).join("") == "−✓✓✓✓✓✓✓"
  expect drawn(tab, "#wanted") == model and drawn(tab, "#woven") == model[1..]
  expect tab.texts(css(".ideas .lost .step")) == ["Lay {model[0].name}"]
  expect drawn(tab, ".ideas li:nth-child(2) .so-far") == model[..2]
  expect drawn(tab, ".ideas li:nth-child(4) .so-far") == model
}

test "finishing too soon gets a warning, and a way back" {
  tab = open_tab("/")
  _ = carry(tab)
  lay(tab, strip("Y"))
  tab.click("Finish the strip")
  expect tab.is_visible("Your strip has 1 block, and the weaver's had 8.")
  tab.click("Keep weaving")
  lay(tab, strip("G"))
  expect on_loom(tab) == strip("YG")
}

test "a reload keeps the cloth and its pace, but gives no second look at a strip" {
  tab = open_tab("/")
  tab.click("5 seconds")
  lay(tab, carry(tab))
  hand_in(tab)
  tab.click("Next strip")
  _ = carry(tab)
  tab.reload()
  expect tab.is_visible("Weave it from memory") and tab.count(css("#model")) == 0
  hand_in(tab)
  tab.click("Next strip")
  expect tab.is_visible("Strip 3 of 9")
  tab.click("Uncover the strip")
  expect tab.texts(role(:timer)) == ["5 seconds left"]
}

test "the game goes on when nothing can be saved" {
  tab = open_tab("/")
  tab.set_storage_full(true)
  for number in 2..=3 {
    _ = carry(tab)
    hand_in(tab)
    tab.click("Next strip")
    expect tab.is_visible("Strip {number} of 9")
  }
}

test "a cloth that the page's first version saved is still read" {
  model = `["gold","green","green","gold","gold","green","green","gold"]`
  attempt = `{"model":` + model + `,"answer":["gold","green"],"noticed":true}`
  tab = open_with_text(`{"cloth":{"pace":"quick","strips":[` + attempt + `]},"finished":[]}`)
  expect tab.texts(css("#totals")) == ["You've carried 2 of 8 blocks and 2 of 4 ideas."]
}

test "the cloth shows the blocks and the ideas that were carried" {
  tab = open_with(sample_cloth(:nine, 9))
  expect tab.texts(css("#totals")) == ["You carried 89 of 108 blocks and 44 of 54 ideas."]
  expect tab.texts(css(".cloth .blocks")).join(",").replace(" blocks", "")
    == "8/8,16/16,11/12,8/12,8/8,16/16,12/16,6/12,4/8"
  expect tab.texts(css(".cloth .ideas")).join(",").replace(" ideas", "")
    == "4/4,4/4,3/4,5/6,5/6,6/6,7/8,6/8,4/8"
  expect tab.count(css(".cloth [data-dye]")) == 89 and tab.count(css(".cloth .hole")) == 19
  expect tab.count(css(".beads .carried")) == 44 and tab.count(css(".beads span")) == 54
  expect drawn(tab, ".cloth li:last-child .band") == strip("YGRK")
  expect tab.count(css(".cloth li:last-child .band > :nth-child(4) .hole")) == 1

  // The one extra block comes after five blocks of ground and eight of the strip.
  expect tab.attribute(css(".cloth .knot"), "transform") == "translate(195 10.5)"
}

test "starting over asks first" {
  tab = open_with(sample_cloth(:nine, 3))
  tab.click("Start over")
  tab.press("escape")
  expect tab.texts(css("#totals")) == ["You've carried 35 of 36 blocks and 11 of 12 ideas."]
  tab.click("Start over")
  tab.click("Discard the cloth")
  expect tab.is_visible("Strip 1 of 9") and tab.count(css("#totals")) == 0
}

test "a whole cloth meets every length with every number of steps, and the buttons can weave it" {
  set_time_limit(120s)
  tab = open_tab("/")
  var met = List<Text>()
  for number in 1..=9 {
    announced = tab.texts(css("#assignment strong")).join("")
    model = carry(tab)
    recipe = shortest_recipe(model)
    met.push("{announced} {model.size} in {recipe.size}")
    follow(tab, recipe)
    hand_in(tab)
    tab.click(if number < 9 { "Next strip" } else { "See your cloth" })
  }

  expect met[..3] == ["Easy: 8 in 4", "Easy: 16 in 4", "Easy: 12 in 4"]
  expect met[3..6] == ["Harder: 12 in 6", "Harder: 8 in 6", "Harder: 16 in 6"]
  expect met[6..] == ["Hardest: 16 in 8", "Hardest: 12 in 8", "Hardest: 8 in 8"]
  expect tab.texts(css("#totals")) == ["You carried 108 of 108 blocks and 54 of 54 ideas."]
  expect tab.texts(css("#by-notice dd")) == ["100%", "No strips"]
}

test "the charts split the same strips by length, by steps and by what was noticed" {
  tab = open_with(sample_cloth(:nine, 9))
  expect tab.texts(css("#by-length dl > *"))
    == ["8 blocks", "83%", "12 blocks", "69%", "16 blocks", "92%"]
  expect tab.texts(css("#by-steps dl > *"))
    == ["4 steps", "97%", "6 steps", "89%", "8 steps", "61%"]
  expect tab.texts(css("#by-notice dl > *")) == ["Yes, 6 strips", "89%", "No, 3 strips", "64%"]
  expect tab.attribute(css("#by-steps dd:last-child .fill"), "style")?.contains("61%") == some(true)
  expect tab.texts(css("#finding")) == ["Steps weighed on you more than length did"]
}

test "the words beside the charts say what random guesses carry" {
  tab = open_with(sample_cloth(:nine, 9))
  expect tab.has_text(css("#finding + p"), "Random guesses carry about 40% of the blocks.")
}

// Opens a finished cloth that has just the first so many quarters of each strip.
fn open_with_quarters(quarters: [Int]) -> BrowserTab {
  var attempts = sample_attempts()
  for i, edit attempt in attempts {
    attempt.answer = attempt.model[..attempt.model.size * quarters[i] / 4]
  }

  open_with(cloth_of(:nine, attempts))
}

fn bars(tab: BrowserTab) -> Text { tab.texts(css("#by-length dd, #by-steps dd")).join(" ") }

test "a cloth with no more than half of each strip is too little to tell by" {
  quarters = each(0, 2)
  tab = open_with_quarters(List.filled(9, quarters))
  expect bars(tab) == List.filled(6, "{quarters * 25}%").join(" ")
  expect tab.texts(css("#finding")) == ["Too little came across to tell what weighed on you"]
}

test "three quarters of every strip blames neither length nor steps" {
  tab = open_with_quarters(List.filled(9, 3))
  expect bars(tab) == "75% 75% 75% 75% 75% 75%"
  expect tab.texts(css("#finding")) == ["Neither length nor steps weighed you down"]
}

test "forgetting only the longest, hardest strip blames both length and steps" {
  tab = open_with_quarters([4, 4, 4, 4, 4, 4, 0, 4, 4])
  expect bars(tab) == "100% 100% 67% 100% 100% 56%"
  expect tab.texts(css("#finding")) == ["Both length and steps weighed on you"]
}

test "carrying only the easy strips blames steps, however low the other bars are" {
  tab = open_with_quarters([4, 4, 4, 0, 0, 0, 0, 0, 0])
  expect bars(tab) == "33% 33% 33% 100% 0% 0%"
  expect tab.texts(css("#finding")) == ["Steps weighed on you more than length did"]
}

test "what the player says they noticed reaches the chart" {
  tab = open_with(sample_cloth(:nine, 8))
  _ = carry(tab)
  noticed = each(true, false)
  hand_in(tab, noticed: noticed)
  expect tab.texts(css("#recipe")) == ["This one had no shortcut"]
  tab.click("See your cloth")
  expect tab.texts(css("#by-notice dt"))[0]
    == (if noticed { "Yes, 7 strips" } else { "Yes, 6 strips" })
}

test "a finished cloth is kept, and can be opened again" {
  tab = open_with(sample_cloth(:nine, 9))
  tab.click("Weave another cloth")
  tab.reload()
  expect tab.texts(css(".shelf span")) == ["89 of 108 blocks and 44 of 54 ideas"]
  tab.click(css(".shelf button"))
  expect tab.texts(css("#by-steps dd")) == ["97%", "89%", "61%"]
  expect tab.count(css(".cloth [data-dye]")) == 89
  tab.click("Back to weaving")
  expect tab.is_visible("Strip 1 of 9")
}

test "starting a cloth keeps the earlier ones, whether or not the last was finished" {
  tab = open_with(sample_cloth(:nine, 9), shelf: List.filled(2, sample_cloth(:nine, 9)))
  tab.click("Weave another cloth")
  expect tab.count(css(".shelf button")) == 3
  _ = carry(tab)
  hand_in(tab)
  tab.click("Next strip")
  tab.click("Start over")
  tab.click("Discard the cloth")
  tab.reload()
  expect tab.is_visible("Strip 1 of 9") and tab.count(css(".shelf button")) == 3
}

test "the longest strip fits a phone at every stage" {
  set_time_limit(120s)
  tab = open_with(sample_cloth(:nine, 6))
  tab.resize(360, 740)
  expect not tab.overflows_horizontally(css(".framed .panel"))
  lay(tab, carry(tab) + strip("RR"))
  expect not tab.overflows_horizontally(css(".framed .panel"))
  hand_in(tab)
  expect not tab.overflows_horizontally(css(".framed .panel"))
  expect not tab.overflows_horizontally(css("html"))
}

test "in a low window, the strip is in sight when its clock starts" {
  set_time_limit(120s)
  tab = open_tab("/")
  tab.resize(800, 340)
  tab.press("enter")
  wait(500ms)
  box = tab.bounding_box(css("#model .warp"))
  expect box.y >= 0.0 and box.y + box.height <= 340.0
}

test "random clicking breaks nothing" {
  set_time_limit(120s)
  tab = open_with(sample_cloth(:nine, each(0, 8)))
  _ = carry(tab)
  tab.run_random_steps(80)
}

test "the review tells a wrong block from an extra one, and underlines each copied group" {
  tab = open_tab("/")
  model = carry(tab)
  unused =
    Dye.all.first_where(dye => not model.has(dye)) else panic("four steps can't use six dyes")
  lay(tab, [unused] + model[1..] + [unused])
  hand_in(tab)
  expect tab.texts(css("#marks span")).join("") == "×✓✓✓✓✓✓✓+"
  expect tab.texts(css("#errors")) == ["2 errors: 1 wrong, 1 extra"]
  for i, step in shortest_recipe(model) {
    expect tab.count(css(".ideas li:nth-child({i + 1}) .source")) == step.group_size()
  }
}

test "the review says which ideas were carried with a stand-in, and which it lost" {
  tab = open_with(sample_cloth(:nine, 1))

  // A test's random numbers are the same on every run.
  expect carry(tab) == strip("RGRGRGRG GRGRGRGR")
  is_whole = each(true, false)
  lay(tab, strip(if is_whole { "YGYGYGYG GYGYGYGY" } else { "YGYGYGYG GYGYGYG" }))
  hand_in(tab)
  expect tab.texts(css(".ideas .step")) == [
    "Lay red",
    "Lay green",
    "Repeat the last 2 another 3 times Carried with gold for red",
    if is_whole { "Reverse the last 8 Carried with gold for red" } else { "Reverse the last 8" },
  ]
  expect tab.count(css(".ideas .lost")) == (if is_whole { 1 } else { 2 })
  expect tab.texts(css("#verdict"))
    == ["You carried 8 of 16 blocks and {if is_whole { 3 } else { 2 }} of 4 ideas"]
}

test "a saved cloth is shown by today's rules for ideas" {
  var attempts = sample_attempts()[..6].list()
  attempts[2].answer = strip("YBR YBR YBR YBR")
  attempts[4] = Attempt { model: strip("RWG GWR B G"), answer: strip("RWGG"), noticed: true }
  attempts[5] = Attempt {
    model: strip("YGRB BRGY YGRBBRGY"),
    answer: strip("YGRB YGRBBRGY"),
    noticed: true,
  }

  tab = open_with(cloth_of(:nine, attempts))
  expect tab.texts(css(".cloth .ideas")).join(",").replace(" ideas", "")
    == "4/4,4/4,3/4,5/6,3/6,5/6"
  expect drawn(tab, ".cloth li:nth-child(5) .band") == strip("RWGG")
  expect tab.count(css(".cloth li:nth-child(5) .band > :nth-child(8) .hole")) == 1
  for place in 5..=8 {
    expect tab.count(css(".cloth li:last-child .band > :nth-child({place}) .hole")) == 1
  }
}

test "each cloth on the shelf has its own pace, and opens its own results" {
  forgotten = sample_attempts().map(attempt => Attempt { ..attempt, answer: [] })
  shelf: List<Cloth> = [cloth_of(:nine, forgotten, pace: :quick), sample_cloth(:nine, 9)]
  tab = open_with(Cloth(:quick), shelf: shelf)
  expect tab.texts(css(".shelf small")) == ["5 seconds", "10 seconds"]
  tab.click(css(".shelf button:last-child"))
  expect tab.texts(css("#totals")) == ["You carried 89 of 108 blocks and 44 of 54 ideas."]
  tab.click("Back to weaving")
  tab.click(css(".shelf button:first-child"))
  expect tab.texts(css("#totals")) == ["You carried 0 of 108 blocks and 0 of 54 ideas."]
}

test "a screen reader hears both strips in the review, and which ideas were lost" {
  tab = open_tab("/")
  model = carry(tab)
  lay(tab, model[1..])
  hand_in(tab)
  expect tab.name_of(css("#wanted")) == spell(model)
  expect tab.name_of(css("#woven")) == "Yours: {spell(model[1..])}"
  expect tab.name_of(css(".ideas li:first-child .outcome")) == "Lost"
  expect tab.name_of(css(".ideas li:last-child .outcome")) == "Carried"
}

test "two extra blocks side by side get two marks on the cloth" {
  attempt = Attempt { ..sample_attempts()[0], answer: strip("YGGY YGGY GY") }
  tab = open_with(cloth_of(:nine, [attempt]))
  knots = tab.bounding_boxes(css(".cloth .knot"))
  expect knots.size == 2 and not knots[0].overlaps(knots[1])
}

test "Redo is all in sight on the narrowest phone" {
  set_time_limit(120s)
  tab = open_tab("/")
  tab.resize(320, 568)
  _ = carry(tab)
  (redo, panel) = (tab.bounding_box("Redo"), tab.bounding_box(css(".framed .panel")))
  expect redo.x + redo.width <= panel.x + panel.width
}

fn is_cut_off(tab: BrowserTab) -> Bool { tab.overflows_horizontally(css("html, .panel")) }

test "no screen is cut off at the narrowest width of each layout" {
  set_time_limit(120s)
  tab = open_with(sample_cloth(:nine, 8), shelf: [sample_cloth(:nine, 9)])
  tab.resize(each(320, 700, 860), 740)
  expect not is_cut_off(tab)
  tab.click("Practice at the loom")
  expect not is_cut_off(tab)
  tab.click("Leave practice")
  tab.click("Uncover the strip")
  expect not is_cut_off(tab)
  wait(14s)
  lay(tab, strip("YGR"))
  expect not is_cut_off(tab)
  hand_in(tab)
  expect not is_cut_off(tab)
  tab.click("See your cloth")
  expect not is_cut_off(tab)
  tab.click("Weave another cloth")
  expect not is_cut_off(tab)
}
