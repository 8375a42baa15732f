import test_tabs { BrowserTab, css, open_tab, role, wait }
import ./rules/cloth { Attempt, Cloth }
import ./rules/dye { Dye, spell }
import ./rules/letters { strip }
import ./rules/recipe { shortest_recipe }
import ./rules/sample { cloth_of, sample_attempts, sample_cloth }
import ./tests/helpers/player { carry, drawn, follow, hand_in, lay, on_loom }
import ./tests/helpers/saved { open_with, open_with_text }

with test_tabs

test "the strip is as it was announced, and is on the page only while it's studied" {
  tab = open_tab("/")
  expect tab.texts(css("#assignment")) == ["Easy: 8 blocks, made in 4 steps."]
  expect tab.count(css("[data-dye]")) == tab.count(css(".example [data-dye]"))
  tab.click("Uncover the strip")
  model = drawn(tab, "#model .warp")
  expect model.size == 8 and shortest_recipe(model).size == 4
  expect tab.attribute(css("#model"), "aria-label") == "The weaver's strip: {spell(model)}"
  wait(9s)
  expect tab.texts(role(:timer)) == ["1 second left"]
  wait(1s)
  expect tab.is_visible("Crossing the courtyard…") and tab.count(css("[data-dye]")) == 0
  wait(3s)
  expect tab.is_visible("Weave it from memory") and tab.count(css("#model")) == 0
}

test "at the loom, the page is the same whichever strip was studied" {
  (one, other) = (open_tab("/"), open_tab("/", browser: "other"))
  expect carry(one) != carry(other)
  for button in ["Gold", "Repeat", "Recolor", "Cancel", "Finish the strip"] {
    one.click(button)
    other.click(button)
    expect one.screen() == other.screen()
    for dye in Dye.all {
      blocks = css("[data-dye={dye.name}]")
      expect one.count(blocks) == other.count(blocks)
    }
  }
}

test "the quick pace gives five seconds" {
  tab = open_tab("/")
  tab.click("5 seconds")
  tab.click("Uncover the strip")
  expect tab.texts(role(:timer)) == ["5 seconds left"]
  wait(5s)
  expect tab.is_visible("Crossing the courtyard…")
}

test "with no clock, the player crosses when they like, but not by a double click" {
  tab = open_tab("/")
  tab.click("No clock")
  tab.click("Uncover the strip")
  expect tab.is_disabled("Cross the courtyard")
  wait(1m)
  tab.click("Cross the courtyard")
  expect tab.is_visible("Crossing the courtyard…")
}

test "the clock waits while the tab is hidden" {
  tab = open_tab("/")
  tab.click("Uncover the strip")
  wait(2s)
  tab.hide()
  wait(30s)
  tab.show()
  expect tab.texts(role(:timer)) == ["8 seconds left"]
}

test "Reverse and Repeat add the blocks that they show" {
  tab = open_tab("/")
  _ = carry(tab)
  expect tab.is_disabled("Repeat") and tab.is_disabled("Reverse") and tab.is_disabled("Recolor")
  lay(tab, strip("YGR"))
  expect drawn(tab, "#reverse .swatch") == strip("RGY")
  tab.click("Reverse")
  tab.click("Block 5, green. Start the group here")
  expect tab.count(css(".grouped")) == 2
  expect drawn(tab, "#repeat .swatch") == strip("GY")
  tab.double_click("Repeat")
  expect on_loom(tab) == strip("YGR RGY GY GY")
  expect tab.texts(css("#progress")) == ["10 of 8 blocks woven"] and tab.is_disabled("Gold")
}

test "a group that's too long to copy says so, and can be shortened" {
  tab = open_tab("/")
  _ = carry(tab)
  lay(tab, strip("YGRBKW"))
  expect tab.texts(css("#group")) == ["Group of 6. There's no room to copy it."]
  expect tab.is_disabled("Repeat")
  for _ in 0..3 { tab.click("Shorter group") }
  tab.click("Longer group")
  tab.click("Repeat")
  expect on_loom(tab) == strip("YG RBKW RBKW")
}

test "Recolor adds the chosen copy, or nothing if it's canceled" {
  tab = open_tab("/")
  _ = carry(tab)
  lay(tab, strip("YYG"))
  tab.click("Recolor")
  tab.press("escape")
  expect on_loom(tab) == strip("YYG")
  tab.click("Recolor")
  tab.click("Change green")
  expect drawn(tab, ".choices > :first-child .swatch") == strip("GGY")
  expect tab.is_visible("green and gold swapped")
  tab.click("red in place of green")
  expect on_loom(tab) == strip("YYG YYR")
}

test "Undo takes back a whole step, and Unpick one block" {
  tab = open_tab("/")
  _ = carry(tab)
  lay(tab, strip("YGR"))
  tab.click("Repeat")
  tab.click("Undo")
  expect on_loom(tab) == strip("YGR")
  tab.click("Redo")
  tab.click("Unpick one")
  expect on_loom(tab) == strip("YGR YG")
}

test "an answer gets the same score from the copying buttons as block by block" {
  tab = open_tab("/")
  model = carry(tab)
  if each(true, false) { follow(tab, shortest_recipe(model)) } else { lay(tab, model) }
  hand_in(tab, noticed: each(true, false))
  expect tab.texts(css("#verdict, #errors"))
    == ["You carried 8 of 8 blocks and 4 of 4 ideas", "No errors"]
}

test "leaving out the first block is one error, and the rest line up" {
  tab = open_tab("/")
  model = carry(tab)
  lay(tab, model[1..])
  hand_in(tab)
  expect tab.texts(css("#verdict, #errors"))
    == ["You carried 7 of 8 blocks and 3 of 4 ideas", "1 error: 1 left out"]
  expect tab.texts(css("#marks span")).join("") == "−✓✓✓✓✓✓✓"
  expect drawn(tab, "#wanted") == model and drawn(tab, "#woven") == model[1..]
  expect tab.texts(css(".ideas .lost .step")) == ["Lay {model[0].name}"]
  expect drawn(tab, ".ideas li:nth-child(2) .so-far") == model[..2]
  expect drawn(tab, ".ideas li:nth-child(4) .so-far") == model
}

test "finishing too soon gets a warning, and a way back" {
  tab = open_tab("/")
  _ = carry(tab)
  lay(tab, strip("Y"))
  tab.click("Finish the strip")
  expect tab.is_visible("Your strip has 1 block, and the weaver's had 8.")
  tab.click("Keep weaving")
  lay(tab, strip("G"))
  expect on_loom(tab) == strip("YG")
}

test "the next strip starts on an empty loom, with nothing to undo" {
  tab = open_tab("/")
  lay(tab, carry(tab))
  hand_in(tab)
  tab.click("Next strip")
  expect tab.is_visible("Strip 2 of 9")
  expect tab.texts(css("#assignment")) == ["Easy: 16 blocks, made in 4 steps."]
  expect carry(tab).size == 16
  expect on_loom(tab).is_empty() and tab.is_disabled("Undo")
}

test "a reload keeps the cloth and its pace, but gives no second look at a strip" {
  tab = open_tab("/")
  tab.click("5 seconds")
  lay(tab, carry(tab))
  hand_in(tab)
  tab.click("Next strip")
  _ = carry(tab)
  tab.reload()
  expect tab.is_visible("Weave it from memory") and tab.count(css("#model")) == 0
  hand_in(tab)
  tab.click("Next strip")
  expect tab.is_visible("Strip 3 of 9")
  tab.click("Uncover the strip")
  expect tab.texts(role(:timer)) == ["5 seconds left"]
}

test "the game goes on when nothing can be saved" {
  tab = open_tab("/")
  tab.set_storage_full(true)
  for number in 2..=3 {
    _ = carry(tab)
    hand_in(tab)
    tab.click("Next strip")
    expect tab.is_visible("Strip {number} of 9")
  }
}

test "a cloth that the page's first version saved is still read" {
  model = `["gold","green","green","gold","gold","green","green","gold"]`
  attempt = `{"model":` + model + `,"answer":["gold","green"],"noticed":true}`
  tab = open_with_text(`{"cloth":{"pace":"quick","strips":[` + attempt + `]},"finished":[]}`)
  expect tab.texts(css("#totals")) == ["You've carried 2 of 8 blocks and 2 of 4 ideas."]
}

test "the cloth shows the blocks and the ideas that were carried" {
  tab = open_with(sample_cloth(:nine, 9))
  expect tab.texts(css("#totals")) == ["You carried 89 of 108 blocks and 44 of 54 ideas."]
  expect tab.texts(css(".cloth .blocks")).join(",").replace(" blocks", "")
    == "8/8,16/16,11/12,8/12,8/8,16/16,12/16,6/12,4/8"
  expect tab.texts(css(".cloth .ideas")).join(",").replace(" ideas", "")
    == "4/4,4/4,3/4,5/6,5/6,6/6,7/8,6/8,4/8"
  expect tab.count(css(".cloth [data-dye]")) == 89 and tab.count(css(".cloth .hole")) == 19
  expect tab.count(css(".beads .carried")) == 44 and tab.count(css(".beads span")) == 54
  expect drawn(tab, ".cloth li:last-child .band") == strip("YGRK")
  expect tab.count(css(".cloth li:last-child .band > :nth-child(4) .hole")) == 1

  // The one extra block comes after five blocks of ground and eight of the strip.
  expect tab.attribute(css(".cloth .knot"), "transform") == "translate(195 10.5)"
}

test "starting over asks first" {
  tab = open_with(sample_cloth(:nine, 3))
  tab.click("Start over")
  tab.press("escape")
  expect tab.texts(css("#totals")) == ["You've carried 35 of 36 blocks and 11 of 12 ideas."]
  tab.click("Start over")
  tab.click("Discard the cloth")
  expect tab.is_visible("Strip 1 of 9") and tab.count(css("#totals")) == 0
}

test "a whole cloth meets every length with every number of steps, and the buttons can weave it" {
  set_time_limit(120s)
  tab = open_tab("/")
  var met = List<Text>()
  for number in 1..=9 {
    announced = tab.texts(css("#assignment strong")).join("")
    model = carry(tab)
    recipe = shortest_recipe(model)
    met.push("{announced} {model.size} in {recipe.size}")
    follow(tab, recipe)
    hand_in(tab)
    tab.click(if number < 9 { "Next strip" } else { "See your cloth" })
  }

  expect met[..3] == ["Easy: 8 in 4", "Easy: 16 in 4", "Easy: 12 in 4"]
  expect met[3..6] == ["Harder: 12 in 6", "Harder: 8 in 6", "Harder: 16 in 6"]
  expect met[6..] == ["Hardest: 16 in 8", "Hardest: 12 in 8", "Hardest: 8 in 8"]
  expect tab.texts(css("#totals")) == ["You carried 108 of 108 blocks and 54 of 54 ideas."]
  expect tab.texts(css("#by-notice dd")) == ["100%", "No strips"]
}

test "the charts split the same strips by length, by steps and by what was noticed" {
  tab = open_with(sample_cloth(:nine, 9))
  expect tab.texts(css("#by-length dl > *"))
    == ["8 blocks", "83%", "12 blocks", "69%", "16 blocks", "92%"]
  expect tab.texts(css("#by-steps dl > *"))
    == ["4 steps", "97%", "6 steps", "89%", "8 steps", "61%"]
  expect tab.texts(css("#by-notice dl > *")) == ["Yes, 6 strips", "89%", "No, 3 strips", "64%"]
  expect tab.attribute(css("#by-steps dd:last-child .fill"), "style")?.contains("61%") == some(true)
  expect tab.texts(css("#finding")) == ["Steps weighed on you more than length did"]
}

test "the words beside the charts say what random guesses carry" {
  tab = open_with(sample_cloth(:nine, 9))
  expect tab.has_text(css("#finding + p"), "Random guesses carry about 40% of the blocks.")
}

// Opens a finished cloth that has just the first so many quarters of each strip.
fn open_with_quarters(quarters: [Int]) -> BrowserTab {
  var attempts = sample_attempts()
  for i, edit attempt in attempts {
    attempt.answer = attempt.model[..attempt.model.size * quarters[i] / 4]
  }

  open_with(cloth_of(:nine, attempts))
}

fn bars(tab: BrowserTab) -> Text { tab.texts(css("#by-length dd, #by-steps dd")).join(" ") }

test "a cloth with no more than half of each strip is too little to tell by" {
  quarters = each(0, 2)
  tab = open_with_quarters(List.filled(9, quarters))
  expect bars(tab) == List.filled(6, "{quarters * 25}%").join(" ")
  expect tab.texts(css("#finding")) == ["Too little came across to tell what weighed on you"]
}

test "three quarters of every strip blames neither length nor steps" {
  tab = open_with_quarters(List.filled(9, 3))
  expect bars(tab) == "75% 75% 75% 75% 75% 75%"
  expect tab.texts(css("#finding")) == ["Neither length nor steps weighed you down"]
}

test "forgetting only the longest, hardest strip blames both length and steps" {
  tab = open_with_quarters([4, 4, 4, 4, 4, 4, 0, 4, 4])
  expect bars(tab) == "100% 100% 67% 100% 100% 56%"
  expect tab.texts(css("#finding")) == ["Both length and steps weighed on you"]
}

test "carrying only the easy strips blames steps, however low the other bars are" {
  tab = open_with_quarters([4, 4, 4, 0, 0, 0, 0, 0, 0])
  expect bars(tab) == "33% 33% 33% 100% 0% 0%"
  expect tab.texts(css("#finding")) == ["Steps weighed on you more than length did"]
}

test "what the player says they noticed reaches the chart" {
  tab = open_with(sample_cloth(:nine, 8))
  _ = carry(tab)
  noticed = each(true, false)
  hand_in(tab, noticed: noticed)
  expect tab.texts(css("#recipe")) == ["This one had no shortcut"]
  tab.click("See your cloth")
  expect tab.texts(css("#by-notice dt"))[0]
    == (if noticed { "Yes, 7 strips" } else { "Yes, 6 strips" })
}

test "the courtyard shows where the player is, and hangs up only the strips that are sewn" {
  tab = open_with(sample_cloth(:nine, 2))
  expect tab.name_of(css("#courtyard")).ends_with("You stand by the weaver's loom.")
  tab.click("Uncover the strip")
  wait(11s)
  expect tab.name_of(css("#courtyard")).ends_with("You're walking across it.")
  wait(2s)
  expect tab.name_of(css("#courtyard")).ends_with("You sit at your own loom.")
  expect tab.count(css("#courtyard .band")) == 2
  hand_in(tab)
  expect tab.count(css("#courtyard .band")) == 3
}

test "each lesson's hint makes its strip, and practice adds nothing to the cloth" {
  tab = open_tab("/")
  tab.click("Practice at the loom")
  lay(tab, strip("YGR"))
  for _ in 0..3 { tab.click("Repeat") }
  expect tab.texts(css("#hint")) == ["That's it: 12 blocks from 4 ideas."]
  expect on_loom(tab) == drawn(tab, "#model .warp")

  tab.click("Next lesson")
  lay(tab, drawn(tab, "#model .warp")[..5])
  tab.click("Block 3, red. Start the group here")
  tab.click("Reverse")

  tab.click("Next lesson")
  lay(tab, drawn(tab, "#model .warp")[..3])
  tab.click("Recolor")
  tab.click("Change red")
  tab.click("blue in place of red")
  tab.click("Reverse")

  tab.click("Now from memory")
  expect tab.is_visible("Strip 1 of 9")
  _ = carry(tab)
  expect on_loom(tab).is_empty()
}

test "the keys weave at the loom, and do nothing before the player gets there" {
  tab = open_tab("/")
  tab.press("enter")
  tab.press("6")
  wait(1s)
  tab.press("enter")
  tab.press("6")
  wait(3s)
  for key in "1 2 3 v right right right right left r backspace 4 control+z".words() {
    tab.press(key)
  }

  expect on_loom(tab) == strip("YGR RGY RG")
  tab.press("f")
  tab.press("5")
  tab.click("Keep weaving")
  expect on_loom(tab) == strip("YGR RGY RG")
}

test "a finished cloth is kept, and can be opened again" {
  tab = open_with(sample_cloth(:nine, 9))
  tab.click("Weave another cloth")
  tab.reload()
  expect tab.texts(css(".shelf span")) == ["89 of 108 blocks and 44 of 54 ideas"]
  tab.click(css(".shelf button"))
  expect tab.texts(css("#by-steps dd")) == ["97%", "89%", "61%"]
  expect tab.count(css(".cloth [data-dye]")) == 89
  tab.click("Back to weaving")
  expect tab.is_visible("Strip 1 of 9")
}

test "starting a cloth keeps the earlier ones, whether or not the last was finished" {
  tab = open_with(sample_cloth(:nine, 9), shelf: List.filled(2, sample_cloth(:nine, 9)))
  tab.click("Weave another cloth")
  expect tab.count(css(".shelf button")) == 3
  _ = carry(tab)
  hand_in(tab)
  tab.click("Next strip")
  tab.click("Start over")
  tab.click("Discard the cloth")
  tab.reload()
  expect tab.is_visible("Strip 1 of 9") and tab.count(css(".shelf button")) == 3
}

test "the longest strip fits a phone at every stage" {
  set_time_limit(120s)
  tab = open_with(sample_cloth(:nine, 6))
  tab.resize(360, 740)
  expect not tab.overflows_horizontally(css(".framed .panel"))
  lay(tab, carry(tab) + strip("RR"))
  expect not tab.overflows_horizontally(css(".framed .panel"))
  hand_in(tab)
  expect not tab.overflows_horizontally(css(".framed .panel"))
  expect not tab.overflows_horizontally(css("html"))
}

test "in a low window, the strip is in sight when its clock starts" {
  set_time_limit(120s)
  tab = open_tab("/")
  tab.resize(800, 340)
  tab.press("enter")
  wait(500ms)
  box = tab.bounding_box(css("#model .warp"))
  expect box.y >= 0.0 and box.y + box.height <= 340.0
}

test "random clicking breaks nothing" {
  set_time_limit(120s)
  tab = open_with(sample_cloth(:nine, each(0, 8)))
  _ = carry(tab)
  tab.run_random_steps(80)
}

test "each strip gets the whole time, whatever the last one took" {
  tab = open_tab("/")
  _ = carry(tab)
  hand_in(tab)
  tab.click("Next strip")
  tab.click("Uncover the strip")
  expect tab.texts(role(:timer)) == ["10 seconds left"]
}

test "the review tells a wrong block from an extra one, and underlines each copied group" {
  tab = open_tab("/")
  model = carry(tab)
  unused =
    Dye.all.first_where(dye => not model.has(dye)) else panic("four steps can't use six dyes")
  lay(tab, [unused] + model[1..] + [unused])
  hand_in(tab)
  expect tab.texts(css("#marks span")).join("") == "×✓✓✓✓✓✓✓+"
  expect tab.texts(css("#errors")) == ["2 errors: 1 wrong, 1 extra"]
  for i, step in shortest_recipe(model) {
    expect tab.count(css(".ideas li:nth-child({i + 1}) .source")) == step.group_size()
  }
}

test "the review says which ideas were carried with a stand-in, and which it lost" {
  tab = open_with(sample_cloth(:nine, 1))

  // A test's random numbers are the same on every run.
  expect carry(tab) == strip("RGRGRGRG GRGRGRGR")
  is_whole = each(true, false)
  lay(tab, strip(if is_whole { "YGYGYGYG GYGYGYGY" } else { "YGYGYGYG GYGYGYG" }))
  hand_in(tab)
  expect tab.texts(css(".ideas .step")) == [
    "Lay red",
    "Lay green",
    "Repeat the last 2 another 3 times Carried with gold for red",
    if is_whole { "Reverse the last 8 Carried with gold for red" } else { "Reverse the last 8" },
  ]
  expect tab.count(css(".ideas .lost")) == (if is_whole { 1 } else { 2 })
  expect tab.texts(css("#verdict"))
    == ["You carried 8 of 16 blocks and {if is_whole { 3 } else { 2 }} of 4 ideas"]
}

test "a saved cloth is shown by today's rules for ideas" {
  var attempts = sample_attempts()[..6].list()
  attempts[2].answer = strip("YBR YBR YBR YBR")
  attempts[4] = Attempt { model: strip("RWG GWR B G"), answer: strip("RWGG"), noticed: true }
  attempts[5] = Attempt {
    model: strip("YGRB BRGY YGRBBRGY"),
    answer: strip("YGRB YGRBBRGY"),
    noticed: true,
  }

  tab = open_with(cloth_of(:nine, attempts))
  expect tab.texts(css(".cloth .ideas")).join(",").replace(" ideas", "")
    == "4/4,4/4,3/4,5/6,3/6,5/6"
  expect drawn(tab, ".cloth li:nth-child(5) .band") == strip("RWGG")
  expect tab.count(css(".cloth li:nth-child(5) .band > :nth-child(8) .hole")) == 1
  for place in 5..=8 {
    expect tab.count(css(".cloth li:last-child .band > :nth-child({place}) .hole")) == 1
  }
}

test "each cloth on the shelf has its own pace, and opens its own results" {
  forgotten = sample_attempts().map(attempt => Attempt { ..attempt, answer: [] })
  shelf: List<Cloth> = [cloth_of(:nine, forgotten, pace: :quick), sample_cloth(:nine, 9)]
  tab = open_with(Cloth(:quick), shelf: shelf)
  expect tab.texts(css(".shelf small")) == ["5 seconds", "10 seconds"]
  tab.click(css(".shelf button:last-child"))
  expect tab.texts(css("#totals")) == ["You carried 89 of 108 blocks and 44 of 54 ideas."]
  tab.click("Back to weaving")
  tab.click(css(".shelf button:first-child"))
  expect tab.texts(css("#totals")) == ["You carried 0 of 108 blocks and 0 of 54 ideas."]
}

test "a lesson isn't passed by the wrong blocks, and leaves nothing to undo in the next try" {
  tab = open_tab("/")
  tab.click("Practice at the loom")
  lay(tab, strip("YGB"))
  for _ in 0..3 { tab.click("Repeat") }
  expect on_loom(tab).size == 12 and not tab.is_visible("Next lesson")
  tab.click("Leave practice")
  tab.click("Practice at the loom")
  expect on_loom(tab).is_empty() and tab.is_disabled("Undo")
}

test "the keys redo and recolor" {
  tab = open_tab("/")
  _ = carry(tab)
  for key in "1 2 control+z control+shift+z c".words() { tab.press(key) }
  tab.click("red in place of gold")
  expect on_loom(tab) == strip("YG RG")
}

test "a screen reader hears both strips in the review, and which ideas were lost" {
  tab = open_tab("/")
  model = carry(tab)
  lay(tab, model[1..])
  hand_in(tab)
  expect tab.name_of(css("#wanted")) == spell(model)
  expect tab.name_of(css("#woven")) == "Yours: {spell(model[1..])}"
  expect tab.name_of(css(".ideas li:first-child .outcome")) == "Lost"
  expect tab.name_of(css(".ideas li:last-child .outcome")) == "Carried"
}

test "two extra blocks side by side get two marks on the cloth" {
  attempt = Attempt { ..sample_attempts()[0], answer: strip("YGGY YGGY GY") }
  tab = open_with(cloth_of(:nine, [attempt]))
  knots = tab.bounding_boxes(css(".cloth .knot"))
  expect knots.size == 2 and not knots[0].overlaps(knots[1])
}

test "Redo is all in sight on the narrowest phone" {
  set_time_limit(120s)
  tab = open_tab("/")
  tab.resize(320, 568)
  _ = carry(tab)
  (redo, panel) = (tab.bounding_box("Redo"), tab.bounding_box(css(".framed .panel")))
  expect redo.x + redo.width <= panel.x + panel.width
}

fn is_cut_off(tab: BrowserTab) -> Bool { tab.overflows_horizontally(css("html, .panel")) }

test "no screen is cut off at the narrowest width of each layout" {
  set_time_limit(120s)
  tab = open_with(sample_cloth(:nine, 8), shelf: [sample_cloth(:nine, 9)])
  tab.resize(each(320, 700, 860), 740)
  expect not is_cut_off(tab)
  tab.click("Practice at the loom")
  expect not is_cut_off(tab)
  tab.click("Leave practice")
  tab.click("Uncover the strip")
  expect not is_cut_off(tab)
  wait(14s)
  lay(tab, strip("YGR"))
  expect not is_cut_off(tab)
  hand_in(tab)
  expect not is_cut_off(tab)
  tab.click("See your cloth")
  expect not is_cut_off(tab)
  tab.click("Weave another cloth")
  expect not is_cut_off(tab)
}
