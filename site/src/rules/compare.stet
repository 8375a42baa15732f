// Lines an answer up with its model. It's given the two lists of blocks and nothing else, so it
// can't matter how the answer was entered.
import ./dye { Dye }

part proofs/compare

// One column of the two strips, once they're lined up.
pub type Mark = kept(Dye) | changed(wanted: Dye, woven: Dye) | omitted(Dye) | extra(Dye)

pub fn Mark.is_error(self) -> Bool { self is not :kept(_) }

pub fn Mark.wanted(self) -> Dye? {
  match self {
    :kept(dye) | :changed(dye, _) | :omitted(dye) => dye
    :extra(_) => none
  }
}

pub fn Mark.woven(self) -> Dye? {
  match self {
    :kept(dye) | :changed(_, dye) | :extra(dye) => dye
    :omitted(_) => none
  }
}

// The fewest blocks to change, omit or add that turn the model into the answer. This is
// Levenshtein's distance.
pub spec fn distance(model: [Dye], answer: [Dye]) -> Int {
  claim (model.size - answer.size).abs() <= result <= max(model.size, answer.size)

  if model.is_empty() or answer.is_empty() { return model.size + answer.size }

  paired = distance(model[1..], answer[1..]) + (if model[0] == answer[0] { 0 } else { 1 })
  min(paired, 1 + min(distance(model[1..], answer), distance(model, answer[1..])))
}

// Where several ways of lining up are equally good, blocks pair off as early as they can, as they
// would for someone who compared the strips from the left.
pub fn compare(model: [Dye], answer: [Dye]) -> List<Mark> {
  claim result.count(Mark.is_error) == distance(model, answer)
  claim result.filter_map(Mark.wanted) == model
  claim result.filter_map(Mark.woven) == answer

  errors = distances(model, answer)
  var marks = List<Mark>(), i = 0, j = 0
  while i < model.size or j < answer.size {
    invariant 0 <= i <= model.size and 0 <= j <= answer.size
    invariant marks.count(Mark.is_error) + errors[i][j] == errors[0][0]
    invariant marks.filter_map(Mark.wanted) == model[..i]
    invariant marks.filter_map(Mark.woven) == answer[..j]

    can_pair = i < model.size and j < answer.size
    if can_pair and errors[i][j] == errors[i + 1][j + 1] + mismatch(model[i], answer[j]) {
      marks.push(
        if model[i] == answer[j] { :kept(model[i]) } else { :changed(model[i], answer[j]) }
      )
      i += 1
      j += 1
    } else if i < model.size and errors[i][j] == errors[i + 1][j] + 1 {
      marks.push(:omitted(model[i]))
      i += 1
    } else {
      marks.push(:extra(answer[j]))
      j += 1
    }
  }

  marks
}

fn mismatch(wanted: Dye, woven: Dye) -> Int {
  if wanted == woven { 0 } else { 1 }
}

// A row has the distance from the model to each tail of the answer.
spec fn is_row(row: [Int], model: [Dye], answer: [Dye]) -> Bool {
  row.size == answer.size + 1 and every j in 0..row.size { row[j] == distance(model, answer[j..]) }
}

// Has a row for each tail of the model.
fn distances(model: [Dye], answer: [Dye]) -> List<List<Int>> {
  claim result.size == model.size + 1
  claim every i in 0..result.size { is_row(result[i], model[i..], answer) }

  if model.is_empty() {
    return [List.filled_by(answer.size + 1, j => answer.size - j)]
  }

  rest = distances(model[1..], answer)
  [row_above(rest[0], model, answer)] + rest
}

fn row_above(below: [Int], model: [Dye], answer: [Dye]) -> List<Int> {
  proved require not model.is_empty() and is_row(below, model[1..], answer)
  claim is_row(result, model, answer)

  var row = List.filled(answer.size + 1, Int(model.size))
  for j in reverse 0..answer.size {
    row[j] = min(below[j + 1] + mismatch(model[0], answer[j]), 1 + min(below[j], row[j + 1]))
  }

  row
}
