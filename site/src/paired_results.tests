// What a paired cloth shows once its strips are sewn on.
import test_tabs { BrowserTab, css }
import ./player { open_with_cloths }
import ./rules/cloth { Pace }
import ./rules/sample { cloth_of, exact_pairs, pairs_carrying, pairs_favoring }

with test_tabs

fn bars(tab: BrowserTab, within: Str = "#this-cloth") -> Text {
  tab.texts(css("{within} .by-guide dl > *")).join(", ")
}

fn pairs(tab: BrowserTab, within: Str = "#this-cloth") -> Text {
  tab.texts(css("{within} .by-pair dl > *")).join(", ")
}

fn percents(tab: BrowserTab) -> List<Text> { tab.texts(css("#this-cloth .by-guide strong")) }

test "the sewn cloth marks its guided strips, finished or not" {
  count = each(3, 8)
  tab = open_with_cloths(cloth_of(exact_pairs()[..count]))
  marked = tab.texts(css(".cloth li")).map(line => line.contains("Guided"))
  expect marked == [false, true, true, false, true, false, false, true][..count]
}

test "three quarters of each plain strip is fourteen more blocks with a guide" {
  tab = open_with_cloths(cloth_of(pairs_favoring(true)))
  expect tab.texts(css("#finding")) == ["You carried 14 more blocks with a guide"]
  expect percents(tab) == ["100%", "75%"]
  expect pairs(tab) == "Guided, 4 pairs, Plain, 0 pairs, The same, 0 pairs"
}

test "three quarters of each guided strip is fourteen more blocks without a guide" {
  tab = open_with_cloths(cloth_of(pairs_favoring(false)))
  expect tab.texts(css("#finding")) == ["You carried 14 more blocks without a guide"]
  expect percents(tab) == ["75%", "100%"]
  expect pairs(tab) == "Guided, 0 pairs, Plain, 4 pairs, The same, 0 pairs"
}

test "a block left off each plain strip is no clear difference" {
  var attempts = exact_pairs()
  for place in [0, 3, 5, 6] { _ = attempts[place].answer.pop() }
  tab = open_with_cloths(cloth_of(attempts))
  expect bars(tab)
    == "Guided, 100%, 56 of 56 blocks and 28 of 28 ideas, "
      + "Plain, 93%, 52 of 56 blocks and 24 of 28 ideas"
  expect tab.texts(css("#finding, #advice")) == ["No clear difference this time"]
}

test "strips that were too easy suggest less time, if there's a quicker pace" {
  (pace, advice) = each<(Pace, List<Text>)>(
    (:unhurried, ["Try a paired cloth with less time: 10 seconds for each strip."]),
    (:steady, ["Try a paired cloth with less time: 5 seconds for each strip."]),
    (:quick, []),
  )
  tab = open_with_cloths(cloth_of(pairs_carrying(56, 53), pace: pace))
  expect percents(tab) == ["100%", "95%"]
  expect pairs(tab) == "Guided, 1 pair, Plain, 0 pairs, The same, 3 pairs"
  expect tab.texts(css("#finding")) == ["These strips were too easy to tell"]
  expect tab.texts(css("#advice")) == advice
}

test "two low bars are too little to tell by, unless they differ by nine blocks" {
  (plain, percent, headline) = each(
    (22, "39%", "Too little came across to tell"),
    (21, "38%", "You carried 9 more blocks with a guide"),
  )
  tab = open_with_cloths(cloth_of(pairs_carrying(30, plain)))
  expect percents(tab) == ["54%", percent]
  expect tab.texts(css("#finding, #advice")) == [headline]
}

test "a paired cloth charts noticing for its plain strips, and neither length nor steps" {
  var attempts = exact_pairs()
  attempts[0].noticed = true
  attempts[0].answer.truncate(6)
  attempts[1].answer.clear()
  tab = open_with_cloths(cloth_of(attempts))
  expect tab.texts(css("#by-notice dl > *")) == ["Yes, 1 strip", "50%", "No, 3 strips", "100%"]
  expect tab.count(css("#by-length, #by-steps")) == 0
}
