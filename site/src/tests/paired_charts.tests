// The charts and the headline of a paired cloth, and the figures over several.
import test_tabs { BrowserTab, css, open_tab, wait }
import ../rules/cloth { Cloth, Pace }
import ../rules/sample { cloth_of, exact_pairs, pairs_carrying, pairs_favoring, sample_cloth }
import ./helpers/player { look_back }
import ./helpers/saved { open_with }

with test_tabs

fn bars(tab: BrowserTab, within: Str = "#this-cloth") -> Text {
  tab.texts(css("{within} .by-guide dl > *")).join(", ")
}

fn pairs(tab: BrowserTab, within: Str = "#this-cloth") -> Text {
  tab.texts(css("{within} .by-pair dl > *")).join(", ")
}

fn percents(tab: BrowserTab) -> List<Text> { tab.texts(css("#this-cloth .by-guide strong")) }

test "three quarters of each plain strip is fourteen more blocks with a guide" {
  tab = open_with(cloth_of(:paired, pairs_favoring(true)))
  expect tab.texts(css("#finding")) == ["You carried 14 more blocks with a guide"]
  expect percents(tab) == ["100%", "75%"]
  expect pairs(tab) == "Guided, 4 pairs, Plain, 0 pairs, The same, 0 pairs"
}

test "three quarters of each guided strip is fourteen more blocks without a guide" {
  tab = open_with(cloth_of(:paired, pairs_favoring(false)))
  expect tab.texts(css("#finding")) == ["You carried 14 more blocks without a guide"]
  expect percents(tab) == ["75%", "100%"]
  expect pairs(tab) == "Guided, 0 pairs, Plain, 4 pairs, The same, 0 pairs"
}

test "a block left off each plain strip is no clear difference" {
  var attempts = exact_pairs()
  for place in [0, 3, 5, 6] { _ = attempts[place].answer.pop() }
  tab = open_with(cloth_of(:paired, attempts))
  expect bars(tab)
    == "Guided, 100%, 56 of 56 blocks and 28 of 28 ideas, "
      + "Plain, 93%, 52 of 56 blocks and 24 of 28 ideas"
  expect tab.texts(css("#finding, #advice")) == ["No clear difference this time"]
}

test "strips that were too easy suggest less time, if there's a quicker pace" {
  (pace, advice) = each<(Pace, List<Text>)>(
    (:unhurried, ["Try a paired cloth with less time: 10 seconds for each strip."]),
    (:steady, ["Try a paired cloth with less time: 5 seconds for each strip."]),
    (:quick, []),
  )
  tab = open_with(cloth_of(:paired, pairs_carrying(56, 53), pace: pace))
  expect percents(tab) == ["100%", "95%"]
  expect pairs(tab) == "Guided, 1 pair, Plain, 0 pairs, The same, 3 pairs"
  expect tab.texts(css("#finding")) == ["These strips were too easy to tell"]
  expect tab.texts(css("#advice")) == advice
}

test "two low bars are too little to tell by, unless they differ by nine blocks" {
  (plain, percent, headline) = each(
    (22, "39%", "Too little came across to tell"),
    (21, "38%", "You carried 9 more blocks with a guide"),
  )
  tab = open_with(cloth_of(:paired, pairs_carrying(30, plain)))
  expect percents(tab) == ["54%", percent]
  expect tab.texts(css("#finding, #advice")) == [headline]
}

test "a paired cloth charts noticing for its plain strips, and neither length nor steps" {
  var attempts = exact_pairs()
  attempts[0].noticed = true
  attempts[0].answer.truncate(6)
  attempts[1].answer.clear()
  tab = open_with(cloth_of(:paired, attempts))
  expect tab.texts(css("#by-notice dl > *")) == ["Yes, 1 strip", "50%", "No, 3 strips", "100%"]
  expect tab.count(css("#by-length, #by-steps")) == 0
}

fn pooled(tab: BrowserTab) -> List<Text> {
  tab.texts(css("#pool-size, #pooled .by-guide dd, #pooled .by-pair dd"))
}

test "each paired cloth also shows all those at its pace, before and after the newest is shelved" {
  set_time_limit(120s)
  var short = pairs_favoring(true)
  _ = short[4].answer.pop()
  usual = cloth_of(:paired, pairs_favoring(true))
  quick = cloth_of(:paired, pairs_favoring(false), pace: :quick)
  tab = open_with(usual, shelf: [
    usual,
    quick,
    cloth_of(:paired, short),
    sample_cloth(:nine, 9),
    usual,
  ])
  over_four = pooled(tab)
  expect over_four[0] == "Over 4 paired cloths"
  expect over_four[1] == "99%" and over_four[2] == "223 of 224 blocks and 111 of 112 ideas"
  expect over_four[3] == "75%" and over_four[4].starts_with("168 of 224 blocks")
  expect over_four[5..] == ["16 pairs", "0 pairs", "0 pairs"]
  for shelved in [0, 1] {
    for place, is_pooled in List.filled(shelved, true) + [true, false, true, false, true] {
      look_back(tab, place + 1)
      expect if is_pooled { pooled(tab) == over_four } else { pooled(tab).is_empty() }
      expect tab.count(css("#finding")) == 1
      tab.click("Back to weaving")
    }

    if shelved == 0 { tab.click("Weave another cloth") }
  }
}

test "two finished paired cloths are pooled, but not one and an unfinished one" {
  count = each(7, 8)
  tab = open_with(sample_cloth(:paired, count), shelf: [cloth_of(:paired, pairs_favoring(false))])
  look_back(tab, 1)
  expect percents(tab) == ["75%", "100%"]
  if count == 7 {
    expect pooled(tab).is_empty()
  } else {
    expect tab.texts(css("#pool-size, #pooled strong")) == ["Over 2 paired cloths", "88%", "100%"]
    expect pairs(tab, within: "#pooled") == "Guided, 0 pairs, Plain, 4 pairs, The same, 4 pairs"
  }
}

test "a full shelf and the newest are thirteen cloths, until another tab pushes the oldest off" {
  set_time_limit(120s)
  nothing = cloth_of(:paired, pairs_carrying(0, 0))
  tab = open_with(
    nothing,
    shelf: List<Cloth>.filled(11, nothing) + [cloth_of(:paired, pairs_carrying(1, 0))],
  )
  look_back(tab, 12)
  expect tab.texts(css("#pool-size, #pooled strong")) == ["Over 13 paired cloths", "1%", "0%"]
  open_tab("/").click("Weave another cloth")
  wait(100ms)
  expect percents(tab) == ["2%", "0%"] and pooled(tab).is_empty()
}
