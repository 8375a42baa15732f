// The charts and the headline of a cloth of nine.
import test_tabs { BrowserTab, css }
import ../rules/sample { cloth_of, sample_attempts, sample_cloth }
import ./helpers/player { carry, hand_in }
import ./helpers/saved { open_with }

with test_tabs

test "the charts split the same strips by length, by steps and by what was noticed" {
  tab = open_with(sample_cloth(:nine, 9))
  expect tab.texts(css("#by-length dl > *"))
    == ["8 blocks", "83%", "12 blocks", "69%", "16 blocks", "92%"]
  expect tab.texts(css("#by-steps dl > *"))
    == ["4 steps", "97%", "6 steps", "89%", "8 steps", "61%"]
  expect tab.texts(css("#by-notice dl > *")) == ["Yes, 6 strips", "89%", "No, 3 strips", "64%"]
  expect tab.attribute(css("#by-steps dd:last-child .fill"), "style")?.contains("61%") == some(true)
  expect tab.texts(css("#finding")) == ["Steps weighed on you more than length did"]
}

test "the words beside the charts say what random guesses carry" {
  tab = open_with(sample_cloth(:nine, 9))
  expect tab.has_text(css("#finding + p"), "Random guesses carry about 40% of the blocks.")
}

// Opens a finished cloth that has just the first so many quarters of each strip.
fn open_with_quarters(quarters: [Int]) -> BrowserTab {
  var attempts = sample_attempts()
  for i, edit attempt in attempts {
    attempt.answer = attempt.model[..attempt.model.size * quarters[i] / 4]
  }

  open_with(cloth_of(:nine, attempts))
}

fn bars(tab: BrowserTab) -> Text { tab.texts(css("#by-length dd, #by-steps dd")).join(" ") }

test "a cloth with no more than half of each strip is too little to tell by" {
  quarters = each(0, 2)
  tab = open_with_quarters(List.filled(9, quarters))
  expect bars(tab) == List.filled(6, "{quarters * 25}%").join(" ")
  expect tab.texts(css("#finding")) == ["Too little came across to tell what weighed on you"]
}

test "three quarters of every strip blames neither length nor steps" {
  tab = open_with_quarters(List.filled(9, 3))
  expect bars(tab) == "75% 75% 75% 75% 75% 75%"
  expect tab.texts(css("#finding")) == ["Neither length nor steps weighed you down"]
}

test "forgetting only the longest, hardest strip blames both length and steps" {
  tab = open_with_quarters([4, 4, 4, 4, 4, 4, 0, 4, 4])
  expect bars(tab) == "100% 100% 67% 100% 100% 56%"
  expect tab.texts(css("#finding")) == ["Both length and steps weighed on you"]
}

test "carrying only the easy strips blames steps, however low the other bars are" {
  tab = open_with_quarters([4, 4, 4, 0, 0, 0, 0, 0, 0])
  expect bars(tab) == "33% 33% 33% 100% 0% 0%"
  expect tab.texts(css("#finding")) == ["Steps weighed on you more than length did"]
}

test "what the player says they noticed reaches the chart" {
  tab = open_with(sample_cloth(:nine, 8))
  _ = carry(tab)
  noticed = each(true, false)
  hand_in(tab, noticed: noticed)
  expect tab.texts(css("#recipe")) == ["This one had no shortcut"]
  tab.click("See your cloth")
  expect tab.texts(css("#by-notice dt"))[0]
    == (if noticed { "Yes, 7 strips" } else { "Yes, 6 strips" })
}
