import ./sample { cloth_of, sample_attempts }

// The strips at these places in the plan are forgotten, and the rest are perfect.
fn burden_forgetting(places: [Int]) -> Burden {
  var attempts = sample_attempts()
  for edit attempt in attempts { attempt.answer = attempt.model }
  for place in places { attempts[place].answer = [] }
  Findings(cloth_of(attempts)).burden()
}

test "the burden is whichever of length and steps lost more blocks" {
  (short_simple, long_simple, long_complex, short_complex) = (0, 1, 6, 8)
  expect burden_forgetting([]) == :nothing_dropped
  expect burden_forgetting([short_simple]) == :neither
  expect burden_forgetting([short_complex]) == :steps
  expect burden_forgetting([long_simple]) == :length

  // This costs 33 points by length, and 44 by steps.
  expect burden_forgetting([long_complex]) == :steps

  // These cost 33 points each way.
  expect burden_forgetting([long_simple, long_complex, 7, 4]) == :both
}

test "one lost block, in any strip, is a block dropped but no burden" {
  var attempts = sample_attempts()
  for edit attempt in attempts { attempt.answer = attempt.model }
  place = each(0..9)
  _ = attempts[place].answer.pop()
  expect Findings(cloth_of(attempts)).burden() == :neither
}
