// Choosing a cloth, weaving it through, and how it's drawn.
import test_tabs { css, open_tab }
import ../rules/cloth { Attempt }
import ../rules/letters { strip }
import ../rules/recipe { shortest_recipe }
import ../rules/sample { cloth_of, sample_attempts, sample_cloth }
import ./helpers/player { carry, drawn, follow, hand_in, lay }
import ./helpers/saved { open_with }

with test_tabs

test "a newcomer has a cloth of nine, and sees a sample guide on choosing a paired one" {
  tab = open_tab("/")
  expect tab.texts(css("[aria-pressed=true]")) == ["Cloth of nine", "10 seconds"]
  expect tab.count(css("#sample, #guidance")) == 0
  tab.click("Paired cloth")
  tab.click("5 seconds")
  tab.reload()
  expect tab.is_visible("Strip 1 of 8")
  expect tab.texts(css("[aria-pressed=true]")) == ["Paired cloth", "5 seconds"]
  expect tab.texts(css("#sample .hint")) == ["Recolor green → blue", "Reverse", "Repeat ×2"]
  expect tab.texts(css("#sample .guide-words li")).size == 3
  tab.click("Cloth of nine")
  expect tab.is_visible("Strip 1 of 9") and tab.count(css("#sample")) == 0
}

test "a whole cloth meets every length with every number of steps, and the buttons can weave it" {
  set_time_limit(120s)
  tab = open_tab("/")
  var met = List<Text>()
  for number in 1..=9 {
    announced = tab.texts(css("#assignment strong")).join("")
    model = carry(tab)
    recipe = shortest_recipe(model)
    met.push("{announced} {model.size} in {recipe.size}")
    follow(tab, recipe)
    hand_in(tab)
    tab.click(if number < 9 { "Next strip" } else { "See your cloth" })
  }

  expect met[..3] == ["Easy: 8 in 4", "Easy: 16 in 4", "Easy: 12 in 4"]
  expect met[3..6] == ["Harder: 12 in 6", "Harder: 8 in 6", "Harder: 16 in 6"]
  expect met[6..] == ["Hardest: 16 in 8", "Hardest: 12 in 8", "Hardest: 8 in 8"]
  expect tab.texts(css("#totals")) == ["You carried 108 of 108 blocks and 54 of 54 ideas."]
  expect tab.texts(css("#by-notice dd")) == ["100%", "No strips"]
}

test "a whole paired cloth is as it's announced, and its kind is fixed and then carries over" {
  set_time_limit(120s)
  tab = open_tab("/")
  tab.click("Paired cloth")
  var met = List<Text>()
  for number in 1..=8 {
    expect tab.is_visible("Strip {number} of 8")
    expect tab.is_visible("Cloth of nine") == (number == 1)
    expect tab.is_visible("A sample guide") == (number == 1)
    announced = tab.texts(css("#guidance strong")).join("")
    model = carry(tab)
    met.push("{announced} {model.size} in {shortest_recipe(model).size}")
    if announced == "Guided:" {
      lay(tab, model[..3])
      tab.click("Finish the strip")
      tab.click("Hand it in")
    } else {
      hand_in(tab)
    }

    tab.click(if number < 8 { "Next strip" } else { "See your cloth" })
  }

  expect met[..4] == ["Plain: 12 in 6", "Guided: 12 in 6", "Guided: 16 in 6", "Plain: 16 in 6"]
  expect met[4..] == ["Guided: 12 in 8", "Plain: 12 in 8", "Plain: 16 in 8", "Guided: 16 in 8"]
  expect tab.texts(css("#finding")) == ["You carried 12 more blocks with a guide"]
  expect tab.texts(css("#by-notice dt")) == ["Yes, 4 strips", "No, 0 strips"]
  tab.click("Weave another cloth")
  expect tab.is_visible("Strip 1 of 8") and tab.is_visible("Cloth of nine")
}

test "starting over asks first" {
  tab = open_with(sample_cloth(:nine, 3))
  tab.click("Start over")
  tab.press("escape")
  expect tab.texts(css("#totals")) == ["You've carried 35 of 36 blocks and 11 of 12 ideas."]
  tab.click("Start over")
  tab.click("Discard the cloth")
  expect tab.is_visible("Strip 1 of 9") and tab.count(css("#totals")) == 0
}

test "the cloth shows the blocks and the ideas that were carried" {
  tab = open_with(sample_cloth(:nine, 9))
  expect tab.texts(css("#totals")) == ["You carried 89 of 108 blocks and 44 of 54 ideas."]
  expect tab.texts(css(".cloth .blocks")).join(",").replace(" blocks", "")
    == "8/8,16/16,11/12,8/12,8/8,16/16,12/16,6/12,4/8"
  expect tab.texts(css(".cloth .ideas")).join(",").replace(" ideas", "")
    == "4/4,4/4,3/4,5/6,5/6,6/6,7/8,6/8,4/8"
  expect tab.count(css(".cloth [data-dye]")) == 89 and tab.count(css(".cloth .hole")) == 19
  expect tab.count(css(".beads .carried")) == 44 and tab.count(css(".beads span")) == 54
  expect drawn(tab, ".cloth li:last-child .band") == strip("YGRK")
  expect tab.count(css(".cloth li:last-child .band > :nth-child(4) .hole")) == 1

  // The one extra block comes after five blocks of ground and eight of the strip.
  expect tab.attribute(css(".cloth .knot"), "transform") == "translate(195 10.5)"
}

test "the sewn cloth marks its guided strips, finished or not" {
  count = each(3, 8)
  tab = open_with(sample_cloth(:paired, count))
  marked = tab.texts(css(".cloth li")).map(line => line.contains("Guided"))
  expect marked == [false, true, true, false, true, false, false, true][..count]
}

test "two extra blocks side by side get two marks on the cloth" {
  attempt = Attempt { ..sample_attempts()[0], answer: strip("YGGY YGGY GY") }
  tab = open_with(cloth_of(:nine, [attempt]))
  knots = tab.bounding_boxes(css(".cloth .knot"))
  expect knots.size == 2 and not knots[0].overlaps(knots[1])
}
