import ./letters { strip }

fn percent_of(model: Str, answer: Str) -> Int? {
  tally([Attempt { model: strip(model), answer: strip(answer), noticed: true }]).percent()
}

expect tally([]).percent() is none

test "a share is rounded to the nearest percent, and a half goes up" {
  expect percent_of("YGR", "Y") == 33
  expect percent_of("YGR", "YG") == 67
  expect percent_of("YGRBKWGY", "Y") == 13
}
