import ./invent { invent }

fn attempt_at(index: Int) -> Attempt {
  Attempt { model: invent(plan[index], 1), answer: [], noticed: false }
}

test "a cloth takes the plan's nine strips in order, and each only once" {
  var cloth = Cloth(:steady)
  for index in 0..9 {
    expect cloth.sew(attempt_at(index))
    expect not cloth.sew(attempt_at(index))
  }

  expect cloth.next_assignment() is none
}

test "the pace is fixed once a strip is sewn" {
  var cloth = Cloth(:steady)
  cloth.set_pace(:quick)
  expect cloth.sew(attempt_at(0))
  cloth.set_pace(:unhurried)
  expect cloth.pace == :quick
}
