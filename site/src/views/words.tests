import ../rules/letters { strip }
import ../rules/score { score }

expect describe_step(:block(:red), []) == "Lay red"
expect describe_step(:reverse(2), strip("YG")) == "Reverse the last 2"
expect describe_step(:repeat(3, 1), strip("YGR")) == "Repeat the last 3"
expect describe_step(:repeat(3, 2), strip("YGR")) == "Repeat the last 3 twice"
expect describe_step(:repeat(2, 3), strip("YG")) == "Repeat the last 2 another 3 times"

test "a recoloring is described by the dyes in its group, and not those before it" {
  woven = strip("YGR")
  expect describe_step(:recolor(2, :gold, :red), woven)
    == "Recolor the last 2, gold in place of red"
  expect describe_step(:recolor(3, :gold, :red), woven)
    == "Recolor the last 3, gold and red swapped"
}

test "errors are counted by kind" {
  found = score(strip("YGRBKW YGRBKW"), strip("RBKW YKRBKWW"))
  expect describe_errors(found) == "4 errors: 1 wrong, 2 left out, 1 extra"
}
