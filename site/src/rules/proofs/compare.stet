part of compare

pub proof fn only_an_exact_copy_has_no_errors(model: [Dye], answer: [Dye]) {
  claim (distance(model, answer) == 0) == (model == answer)

  if model.size > 0 and answer.size > 0 {
    only_an_exact_copy_has_no_errors(model[1..], answer[1..])
  }
}

// The strips are the same but for one block, wherever it is, and whatever comes after it.
pub proof fn one_slip_is_one_error(before: [Dye], block: Dye, other: Dye, after: [Dye]) {
  claim distance(before + [block] + after, before + after) == 1
  claim distance(before + after, before + [block] + after) == 1
  claim if block != other {
    distance(before + [block] + after, before + [other] + after) == 1
  }

  only_an_exact_copy_has_no_errors(after, after)
  if before.size > 0 { one_slip_is_one_error(before[1..], block, other, after) }
}

// The most blocks that match, among the ways of lining up that have the fewest errors.
spec fn most_kept(model: [Dye], answer: [Dye]) -> Int {
  claim 0 <= result <= min(model.size, answer.size)

  if model.is_empty() or answer.is_empty() { return 0 }

  fewest = distance(model, answer)
  same = if model[0] == answer[0] { 1 } else { 0 }
  paired = if distance(model[1..], answer[1..]) + 1 - same == fewest {
    most_kept(model[1..], answer[1..]) + same
  } else {
    0
  }

  omitted = if distance(model[1..], answer) + 1 == fewest {
    most_kept(model[1..], answer)
  } else {
    0
  }

  extra = if distance(model, answer[1..]) + 1 == fewest { most_kept(model, answer[1..]) } else { 0 }
  max(paired, max(omitted, extra))
}

proof fn no_way_is_better(marks: [Mark], model: [Dye], answer: [Dye]) {
  require lines_up(marks, model, answer)
  claim marks.count(Mark.is_error) >= distance(model, answer)
  claim if marks.count(Mark.is_error) == distance(model, answer) {
    marks.count(Mark.is_kept) <= most_kept(model, answer)
  }

  if marks.size > 0 {
    match marks[0] {
      :kept(_) | :changed(_, _) => no_way_is_better(marks[1..], model[1..], answer[1..])
      :omitted(_) => no_way_is_better(marks[1..], model[1..], answer)
      :extra(_) => no_way_is_better(marks[1..], model, answer[1..])
    }
  }
}

proof fn a_start_lacks_just_the_rest(model: [Dye], answer: [Dye]) {
  require answer.is_prefix_of(model)
  claim distance(model, answer) == model.size - answer.size
  claim most_kept(model, answer) == answer.size

  if answer.size > 0 { a_start_lacks_just_the_rest(model[1..], answer[1..]) }
}

// Whether some way with the fewest errors, and then the most blocks, goes from the two strips to
// these tails of them by a single mark.
spec fn leads_to(
  model: [Dye],
  answer: [Dye],
  model_tail: [Dye],
  answer_tail: [Dye],
  is_kept: Bool,
) -> Bool {
  distance(model, answer) == distance(model_tail, answer_tail) + Int(not is_kept)
    and most_kept(model, answer) == most_kept(model_tail, answer_tail) + Int(is_kept)
}

// The fewest ideas spoiled, among the ways that have the fewest errors and then the most blocks.
spec fn fewest_spoiled(
  model: [Dye],
  answer: [Dye],
  starts: [Int],
  place: Int,
  is_spoiled: Bool,
) -> Int {
  claim 0 <= result <= distance(model, answer)

  cost = Int(not is_spoiled)
  if model.is_empty() {
    return if answer.is_empty() { 0 } else { cost }
  }

  goes_on = not starts.has(place + 1)
  omitted = cost + fewest_spoiled(model[1..], answer, starts, place + 1, goes_on)
  if answer.is_empty() { return omitted }

  same = model[0] == answer[0]
  paired = (if same { 0 } else { cost }) + fewest_spoiled(
    model[1..],
    answer[1..],
    starts,
    place + 1,
    goes_on and (is_spoiled or not same),
  )
  extra = cost + fewest_spoiled(model, answer[1..], starts, place, true)

  var fewest = distance(model, answer)
  if leads_to(model, answer, model[1..], answer[1..], same) { fewest = min(fewest, paired) }
  if leads_to(model, answer, model, answer[1..], false) { fewest = min(fewest, extra) }
  if leads_to(model, answer, model[1..], answer, false) { fewest = min(fewest, omitted) }

  fewest
}

spec fn are_best(fits: Fits, model: [Dye], answer: [Dye], starts: [Int], place: Int) -> Bool {
  fits.if_whole.errors == distance(model, answer)
    and fits.if_whole.kept == most_kept(model, answer)
    and fits.if_whole.spoiled == fewest_spoiled(model, answer, starts, place, false)
    and fits.if_spoiled.errors == distance(model, answer)
    and fits.if_spoiled.kept == most_kept(model, answer)
    and fits.if_spoiled.spoiled == fewest_spoiled(model, answer, starts, place, true)
}

proof fn no_way_spoils_fewer(
  marks: [Mark],
  model: [Dye],
  answer: [Dye],
  starts: [Int],
  place: Int,
  is_spoiled: Bool,
) {
  require lines_up(marks, model, answer)
  require marks.count(Mark.is_error) == distance(model, answer)
  require marks.count(Mark.is_kept) == most_kept(model, answer)
  claim ideas_spoiled(marks, starts, place, is_spoiled)
    >= fewest_spoiled(model, answer, starts, place, is_spoiled)

  if marks.first() is some(mark) {
    (i, j) = (Int(mark is not :extra(_)), Int(mark is not :omitted(_)))
    no_way_is_better(marks[1..], model[i..], answer[j..])
    prove leads_to(model, answer, model[i..], answer[j..], mark.is_kept())
    stays = mark.leaves_spoiled(is_spoiled, starts.has(place + 1))
    no_way_spoils_fewer(marks[1..], model[i..], answer[j..], starts, place + i, stays)
  }
}

// Whether the idea at hand has an error after all these marks.
spec fn ends_spoiled(marks: [Mark], starts: [Int], place: Int, is_spoiled: Bool) -> Bool {
  mark = marks.first() else return is_spoiled
  stays = mark.leaves_spoiled(is_spoiled, starts.has(place + 1))
  ends_spoiled(marks[1..], starts, place + Int(mark is not :extra(_)), stays)
}

proof fn one_more_mark(marks: [Mark], mark: Mark, starts: [Int], place: Int, is_spoiled: Bool) {
  spec was_spoiled = ends_spoiled(marks, starts, place, is_spoiled)
  spec is_last = starts.has(place + marks.filter_map(Mark.wanted).size + 1)
  claim ends_spoiled(marks + [mark], starts, place, is_spoiled)
    == mark.leaves_spoiled(was_spoiled, is_last)
  claim ideas_spoiled(marks + [mark], starts, place, is_spoiled)
    == ideas_spoiled(marks, starts, place, is_spoiled) + Int(mark.is_error() and not was_spoiled)

  if marks.first() is some(first) {
    stays = first.leaves_spoiled(is_spoiled, starts.has(place + 1))
    one_more_mark(marks[1..], mark, starts, place + Int(first is not :extra(_)), stays)
  }
}
