import ../rules/guide { guide_to }
import ../rules/invent { invent }
import ../rules/letters { strip }
import ../rules/plan { plan_of_nine }
import ../rules/score { score }

expect describe_step(:block(:red), []) == "Lay red"
expect describe_step(:reverse(2), strip("YG")) == "Reverse the last 2"
expect describe_step(:repeat(3, 1), strip("YGR")) == "Repeat the last 3"
expect describe_step(:repeat(3, 2), strip("YGR")) == "Repeat the last 3 twice"
expect describe_step(:repeat(2, 3), strip("YG")) == "Repeat the last 2 another 3 times"

test "a recoloring is described by the dyes in its group, and not those before it" {
  woven = strip("YGR")
  expect describe_step(:recolor(2, :gold, :red), woven)
    == "Recolor the last 2, gold in place of red"
  expect describe_step(:recolor(3, :gold, :red), woven)
    == "Recolor the last 3, gold and red swapped"
}

fn guide_in_words(letters: Str) -> List<Text> {
  model = strip(letters)
  guide_to(model).map(hint => describe_hint(hint, model))
}

test "a guide has the same steps as the review" {
  expect guide_in_words("YGRB YKRB BRKY BRGY") == [
    "Blocks 5 to 8 are blocks 1 to 4 with black in place of green",
    "Blocks 9 to 16 are blocks 1 to 8 reversed",
  ]

  model = strip("YGRB YKRB BRKY BRGY")
  expect score(model, []).ideas[4..]
      .map(idea => describe_step(idea.placed.step, model[..idea.placed.start]))
    == ["Recolor the last 4, black in place of green", "Reverse the last 8"]
}

test guide_in_words {
  "W YGR YGR"       => ["Blocks 5 to 7 are blocks 2 to 4 repeated"]
  "YGR YGR YGR"     => ["Blocks 4 to 9 are blocks 1 to 3 repeated twice"]
  "YKR YKR YKR YKR" => ["Blocks 4 to 12 are blocks 1 to 3 repeated 3 times"]
  "Y GRB GYB"       => ["Blocks 5 to 7 are blocks 2 to 4 with gold in place of red"]
}

test "an idea's stand-ins are each named once, with the player's color first" {
  shown = strip("YKR YKR YKR YKR")
  expect describe_stand_ins(score(shown, strip("YBR YBR YBR YBR")).ideas[3].stand_ins)
    == "with blue for black"
  expect describe_stand_ins(score(shown, strip("YBW YBW YBW YBW")).ideas[3].stand_ins)
    == "with blue for black and white for red"
}

test "errors are counted by kind" {
  found = score(strip("YGRBKW YGRBKW"), strip("RBKW YKRBKWW"))
  expect describe_errors(found) == "4 errors: 1 wrong, 2 left out, 1 extra"
}

test "an invented strip is described only by how it's made" (seed: u32) {
  model = invent(plan_of_nine[Int(seed) % plan_of_nine.size], seed)
  how = "Lay Repeat Reverse Recolor the last twice another times in place of and swapped"
  for idea in score(model, []).ideas {
    for word in describe_step(idea.placed.step, model[..idea.placed.start])
        .replace(",", "")
        .words() {
      expect how.words().any(it => it == word)
        or Dye.from_name(word) is not none
        or word.to_int() is not none
    }
  }
}
