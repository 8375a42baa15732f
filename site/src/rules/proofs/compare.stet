part of compare

pub proof fn only_an_exact_copy_has_no_errors(model: [Dye], answer: [Dye]) {
  claim (distance(model, answer) == 0) == (model == answer)

  if model.size > 0 and answer.size > 0 {
    only_an_exact_copy_has_no_errors(model[1..], answer[1..])
  }
}

// The strips are the same but for one block, wherever it is, and whatever comes after it.
pub proof fn one_slip_is_one_error(before: [Dye], block: Dye, other: Dye, after: [Dye]) {
  claim distance(before + [block] + after, before + after) == 1
  claim distance(before + after, before + [block] + after) == 1
  claim if block != other {
    distance(before + [block] + after, before + [other] + after) == 1
  }

  only_an_exact_copy_has_no_errors(after, after)
  if before.size > 0 { one_slip_is_one_error(before[1..], block, other, after) }
}

// The most blocks that match, among the ways of lining up that have the fewest errors.
spec fn most_kept(model: [Dye], answer: [Dye]) -> Int {
  claim 0 <= result <= min(model.size, answer.size)

  if model.is_empty() or answer.is_empty() { return 0 }

  fewest = distance(model, answer)
  same = if model[0] == answer[0] { 1 } else { 0 }
  paired = if distance(model[1..], answer[1..]) + 1 - same == fewest {
    most_kept(model[1..], answer[1..]) + same
  } else {
    0
  }

  omitted = if distance(model[1..], answer) + 1 == fewest {
    most_kept(model[1..], answer)
  } else {
    0
  }

  extra = if distance(model, answer[1..]) + 1 == fewest { most_kept(model, answer[1..]) } else { 0 }
  max(paired, max(omitted, extra))
}

proof fn no_way_is_better(marks: [Mark], model: [Dye], answer: [Dye]) {
  require lines_up(marks, model, answer)
  claim marks.count(Mark.is_error) >= distance(model, answer)
  claim if marks.count(Mark.is_error) == distance(model, answer) {
    marks.count(Mark.is_kept) <= most_kept(model, answer)
  }

  if marks.size > 0 {
    match marks[0] {
      :kept(_) | :changed(_, _) => no_way_is_better(marks[1..], model[1..], answer[1..])
      :omitted(_) => no_way_is_better(marks[1..], model[1..], answer)
      :extra(_) => no_way_is_better(marks[1..], model, answer[1..])
    }
  }
}
