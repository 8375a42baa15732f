part of compare

pub proof fn only_an_exact_copy_has_no_errors(model: [Dye], answer: [Dye]) {
  claim (distance(model, answer) == 0) == (model == answer)

  if model.size > 0 and answer.size > 0 {
    only_an_exact_copy_has_no_errors(model[1..], answer[1..])
  }
}

// The strips are the same but for one block, wherever it is, and whatever comes after it.
pub proof fn one_slip_is_one_error(before: [Dye], block: Dye, other: Dye, after: [Dye]) {
  claim distance(before + [block] + after, before + after) == 1
  claim distance(before + after, before + [block] + after) == 1
  claim if block != other {
    distance(before + [block] + after, before + [other] + after) == 1
  }

  only_an_exact_copy_has_no_errors(after, after)
  if before.size > 0 { one_slip_is_one_error(before[1..], block, other, after) }
}
