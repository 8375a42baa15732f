import ./dye { Dye }
import ./sample { cloth_of, sample_attempts }

// The strips at these places in the plan are forgotten, and the rest are perfect.
fn burden_forgetting(places: [Int]) -> Burden {
  var attempts = sample_attempts()
  for edit attempt in attempts { attempt.answer = attempt.model }
  for place in places { attempts[place].answer = [] }
  Findings(cloth_of(:nine, attempts)).burden()
}

test "the burden is whichever of length and steps lost more blocks" {
  (short_simple, long_simple, long_complex, short_complex) = (0, 1, 6, 8)
  expect burden_forgetting([]) == :nothing_dropped
  expect burden_forgetting([short_simple]) == :neither
  expect burden_forgetting([short_complex]) == :steps
  expect burden_forgetting([long_simple]) == :length

  // This costs 33 points by length, and 44 by steps.
  expect burden_forgetting([long_complex]) == :both

  // These cost 33 points each way.
  expect burden_forgetting([long_simple, long_complex, 7, 4]) == :both
}

// Each bar has ten strips of ten blocks, so that it can show any percentage.
fn chart(percents: [Int]) -> List<Tally> {
  model = List.filled(10, Dye.red)
  percents.map(percent => tally(List.filled_by(10, i => Attempt {
    model,
    answer: model[..(percent + i) / 10],
    noticed: true,
  })))
}

fn burden_of(by_length: [Int], by_steps: [Int]) -> Burden {
  Findings { by_length: chart(by_length), by_steps: chart(by_steps) }.burden()
}

test burden_of {
  [54, 54, 54], [54, 54, 10] => :too_little
  [54, 55, 54], [54, 54, 10] => :steps
  [54, 54, 54], [54, 55, 54] => :neither
  [90, 90, 86], [90, 90, 86] => :neither
  [90, 90, 85], [90, 90, 86] => :length
  [90, 90, 85], [90, 90, 81] => :both
  [90, 90, 85], [90, 90, 80] => :steps
  [90, 90, 80], [90, 90, 85] => :length
  [60, 90, 90], [90, 90, 85] => :steps
}

test "one lost block, in any strip, is a block dropped but no burden" {
  var attempts = sample_attempts()
  for edit attempt in attempts { attempt.answer = attempt.model }
  place = each(0..9)
  _ = attempts[place].answer.pop()
  expect Findings(cloth_of(:nine, attempts)).burden() == :neither
}
