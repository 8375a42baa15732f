import test_tabs { BrowserTab, css, open_tab, role, wait }
import ./rules/cloth { Attempt }
import ./rules/letters { strip }
import ./rules/recipe { shortest_recipe }
import ./rules/sample { cloth_of, sample_attempts, sample_cloth }
import ./tests/helpers/player { carry, drawn, follow, hand_in, lay }
import ./tests/helpers/saved { open_with, open_with_text }

with test_tabs

test "a reload keeps the cloth and its pace, but gives no second look at a strip" {
  tab = open_tab("/")
  tab.click("5 seconds")
  lay(tab, carry(tab))
  hand_in(tab)
  tab.click("Next strip")
  _ = carry(tab)
  tab.reload()
  expect tab.is_visible("Weave it from memory") and tab.count(css("#model")) == 0
  hand_in(tab)
  tab.click("Next strip")
  expect tab.is_visible("Strip 3 of 9")
  tab.click("Uncover the strip")
  expect tab.texts(role(:timer)) == ["5 seconds left"]
}

test "the game goes on when nothing can be saved" {
  tab = open_tab("/")
  tab.set_storage_full(true)
  for number in 2..=3 {
    _ = carry(tab)
    hand_in(tab)
    tab.click("Next strip")
    expect tab.is_visible("Strip {number} of 9")
  }
}

test "a cloth that the page's first version saved is still read" {
  model = `["gold","green","green","gold","gold","green","green","gold"]`
  attempt = `{"model":` + model + `,"answer":["gold","green"],"noticed":true}`
  tab = open_with_text(`{"cloth":{"pace":"quick","strips":[` + attempt + `]},"finished":[]}`)
  expect tab.texts(css("#totals")) == ["You've carried 2 of 8 blocks and 2 of 4 ideas."]
}

test "the cloth shows the blocks and the ideas that were carried" {
  tab = open_with(sample_cloth(:nine, 9))
  expect tab.texts(css("#totals")) == ["You carried 89 of 108 blocks and 44 of 54 ideas."]
  expect tab.texts(css(".cloth .blocks")).join(",").replace(" blocks", "")
    == "8/8,16/16,11/12,8/12,8/8,16/16,12/16,6/12,4/8"
  expect tab.texts(css(".cloth .ideas")).join(",").replace(" ideas", "")
    == "4/4,4/4,3/4,5/6,5/6,6/6,7/8,6/8,4/8"
  expect tab.count(css(".cloth [data-dye]")) == 89 and tab.count(css(".cloth .hole")) == 19
  expect tab.count(css(".beads .carried")) == 44 and tab.count(css(".beads span")) == 54
  expect drawn(tab, ".cloth li:last-child .band") == strip("YGRK")
  expect tab.count(css(".cloth li:last-child .band > :nth-child(4) .hole")) == 1

  // The one extra block comes after five blocks of ground and eight of the strip.
  expect tab.attribute(css(".cloth .knot"), "transform") == "translate(195 10.5)"
}

test "starting over asks first" {
  tab = open_with(sample_cloth(:nine, 3))
  tab.click("Start over")
  tab.press("escape")
  expect tab.texts(css("#totals")) == ["You've carried 35 of 36 blocks and 11 of 12 ideas."]
  tab.click("Start over")
  tab.click("Discard the cloth")
  expect tab.is_visible("Strip 1 of 9") and tab.count(css("#totals")) == 0
}

test "a whole cloth meets every length with every number of steps, and the buttons can weave it" {
  set_time_limit(120s)
  tab = open_tab("/")
  var met = List<Text>()
  for number in 1..=9 {
    announced = tab.texts(css("#assignment strong")).join("")
    model = carry(tab)
    recipe = shortest_recipe(model)
    met.push("{announced} {model.size} in {recipe.size}")
    follow(tab, recipe)
    hand_in(tab)
    tab.click(if number < 9 { "Next strip" } else { "See your cloth" })
  }

  expect met[..3] == ["Easy: 8 in 4", "Easy: 16 in 4", "Easy: 12 in 4"]
  expect met[3..6] == ["Harder: 12 in 6", "Harder: 8 in 6", "Harder: 16 in 6"]
  expect met[6..] == ["Hardest: 16 in 8", "Hardest: 12 in 8", "Hardest: 8 in 8"]
  expect tab.texts(css("#totals")) == ["You carried 108 of 108 blocks and 54 of 54 ideas."]
  expect tab.texts(css("#by-notice dd")) == ["100%", "No strips"]
}

test "the longest strip fits a phone at every stage" {
  set_time_limit(120s)
  tab = open_with(sample_cloth(:nine, 6))
  tab.resize(360, 740)
  expect not tab.overflows_horizontally(css(".framed .panel"))
  lay(tab, carry(tab) + strip("RR"))
  expect not tab.overflows_horizontally(css(".framed .panel"))
  hand_in(tab)
  expect not tab.overflows_horizontally(css(".framed .panel"))
  expect not tab.overflows_horizontally(css("html"))
}

test "in a low window, the strip is in sight when its clock starts" {
  set_time_limit(120s)
  tab = open_tab("/")
  tab.resize(800, 340)
  tab.press("enter")
  wait(500ms)
  box = tab.bounding_box(css("#model .warp"))
  expect box.y >= 0.0 and box.y + box.height <= 340.0
}

test "random clicking breaks nothing" {
  set_time_limit(120s)
  tab = open_with(sample_cloth(:nine, each(0, 8)))
  _ = carry(tab)
  tab.run_random_steps(80)
}

test "a saved cloth is shown by today's rules for ideas" {
  var attempts = sample_attempts()[..6].list()
  attempts[2].answer = strip("YBR YBR YBR YBR")
  attempts[4] = Attempt { model: strip("RWG GWR B G"), answer: strip("RWGG"), noticed: true }
  attempts[5] = Attempt {
    model: strip("YGRB BRGY YGRBBRGY"),
    answer: strip("YGRB YGRBBRGY"),
    noticed: true,
  }

  tab = open_with(cloth_of(:nine, attempts))
  expect tab.texts(css(".cloth .ideas")).join(",").replace(" ideas", "")
    == "4/4,4/4,3/4,5/6,3/6,5/6"
  expect drawn(tab, ".cloth li:nth-child(5) .band") == strip("RWGG")
  expect tab.count(css(".cloth li:nth-child(5) .band > :nth-child(8) .hole")) == 1
  for place in 5..=8 {
    expect tab.count(css(".cloth li:last-child .band > :nth-child({place}) .hole")) == 1
  }
}

test "two extra blocks side by side get two marks on the cloth" {
  attempt = Attempt { ..sample_attempts()[0], answer: strip("YGGY YGGY GY") }
  tab = open_with(cloth_of(:nine, [attempt]))
  knots = tab.bounding_boxes(css(".cloth .knot"))
  expect knots.size == 2 and not knots[0].overlaps(knots[1])
}

test "Redo is all in sight on the narrowest phone" {
  set_time_limit(120s)
  tab = open_tab("/")
  tab.resize(320, 568)
  _ = carry(tab)
  (redo, panel) = (tab.bounding_box("Redo"), tab.bounding_box(css(".framed .panel")))
  expect redo.x + redo.width <= panel.x + panel.width
}

fn is_cut_off(tab: BrowserTab) -> Bool { tab.overflows_horizontally(css("html, .panel")) }

test "no screen is cut off at the narrowest width of each layout" {
  set_time_limit(120s)
  tab = open_with(sample_cloth(:nine, 8), shelf: [sample_cloth(:nine, 9)])
  tab.resize(each(320, 700, 860), 740)
  expect not is_cut_off(tab)
  tab.click("Practice at the loom")
  expect not is_cut_off(tab)
  tab.click("Leave practice")
  tab.click("Uncover the strip")
  expect not is_cut_off(tab)
  wait(14s)
  lay(tab, strip("YGR"))
  expect not is_cut_off(tab)
  hand_in(tab)
  expect not is_cut_off(tab)
  tab.click("See your cloth")
  expect not is_cut_off(tab)
  tab.click("Weave another cloth")
  expect not is_cut_off(tab)
}
