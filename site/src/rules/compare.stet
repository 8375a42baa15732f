// Lines an answer up with its model. It's given the two lists of blocks and nothing else, so it
// can't matter how the answer was entered.
import ./dye { Dye }

part proofs/compare

// One column of the two strips, once they're lined up.
pub type Mark = kept(Dye) | changed(wanted: Dye, woven: Dye) | omitted(Dye) | extra(Dye)

pub fn Mark.is_kept(self) -> Bool { self is :kept(_) }

pub fn Mark.is_error(self) -> Bool { self is not :kept(_) }

pub fn Mark.wanted(self) -> Dye? {
  match self {
    :kept(dye) | :changed(dye, _) | :omitted(dye) => dye
    :extra(_) => none
  }
}

pub fn Mark.woven(self) -> Dye? {
  match self {
    :kept(dye) | :changed(_, dye) | :extra(dye) => dye
    :omitted(_) => none
  }
}

// The fewest blocks to change, omit or add that turn the model into the answer. This is
// Levenshtein's distance.
pub spec fn distance(model: [Dye], answer: [Dye]) -> Int {
  claim (model.size - answer.size).abs() <= result <= max(model.size, answer.size)

  if model.is_empty() or answer.is_empty() { return model.size + answer.size }

  paired = distance(model[1..], answer[1..]) + (if model[0] == answer[0] { 0 } else { 1 })
  min(paired, 1 + min(distance(model[1..], answer), distance(model, answer[1..])))
}

// The marks have every block of both strips, in order, and no others.
pub spec fn lines_up(marks: [Mark], model: [Dye], answer: [Dye]) -> Bool {
  marks.filter_map(Mark.wanted) == model and marks.filter_map(Mark.woven) == answer
}

// Where several ways are as good in both errors and blocks, blocks pair off as early as they can,
// as they would for someone who compared the strips from the left. After that, an extra block goes
// before an omitted one, so that exchanging two neighbors isn't blamed on the block after them.
pub fn compare(model: [Dye], answer: [Dye]) -> List<Mark> {
  claim result.count(Mark.is_error) == distance(model, answer)
  claim result.filter_map(Mark.wanted) == model
  claim result.filter_map(Mark.woven) == answer

  // No other way has fewer errors, and none with as few carries more blocks.
  claim every other: List<Mark> {
    if lines_up(other, model, answer) {
      result.count(Mark.is_error) < other.count(Mark.is_error)
        or (result.count(Mark.is_error) == other.count(Mark.is_error)
          and result.count(Mark.is_kept) >= other.count(Mark.is_kept))
    }
  } by {
    no_way_is_better(other, model, answer)
  }

  // A right block is never marked as wrong.
  claim every mark in result {
    if mark is :changed(wanted, woven) { wanted != woven }
  }

  best = best_fits(model, answer)
  var marks = List<Mark>(), i = 0, j = 0
  while i < model.size or j < answer.size {
    invariant 0 <= i <= model.size and 0 <= j <= answer.size
    invariant marks.count(Mark.is_error) + best[i][j].errors == best[0][0].errors
    invariant marks.count(Mark.is_kept) + best[i][j].kept == best[0][0].kept
    invariant marks.filter_map(Mark.wanted) == model[..i]
    invariant marks.filter_map(Mark.woven) == answer[..j]

    can_pair = i < model.size and j < answer.size
    if can_pair and best[i][j] == best[i + 1][j + 1].with_pair(model[i], answer[j]) {
      marks.push(
        if model[i] == answer[j] { :kept(model[i]) } else { :changed(model[i], answer[j]) }
      )
      i += 1
      j += 1
    } else if j < answer.size and best[i][j] == best[i][j + 1].with_error() {
      marks.push(:extra(answer[j]))
      j += 1
    } else {
      marks.push(:omitted(model[i]))
      i += 1
    }
  }

  marks
}

// How well two strips agree, in one way of lining them up.
data Fit { errors: Int, kept: Int = 0 }

fn Fit.with_error(self) -> Fit { Fit { ..self, errors: @errors + 1 } }

fn Fit.with_pair(self, wanted: Dye, woven: Dye) -> Fit {
  if wanted == woven { Fit { ..self, kept: @kept + 1 } } else { @with_error() }
}

fn better(one: Fit, other: Fit) -> Fit {
  if one.errors < other.errors or (one.errors == other.errors and one.kept >= other.kept) {
    one
  } else {
    other
  }
}

// A row has the model's best fit with each tail of the answer.
spec fn is_row(row: [Fit], model: [Dye], answer: [Dye]) -> Bool {
  row.size == answer.size + 1 and every j in 0..row.size {
    row[j].errors == distance(model, answer[j..]) and row[j].kept == most_kept(model, answer[j..])
  }
}

// Has a row for each tail of the model.
fn best_fits(model: [Dye], answer: [Dye]) -> List<List<Fit>> {
  claim result.size == model.size + 1
  claim every i in 0..result.size { is_row(result[i], model[i..], answer) }

  if model.is_empty() {
    return [List.filled_by(answer.size + 1, j => Fit { errors: answer.size - j })]
  }

  rest = best_fits(model[1..], answer)
  [row_above(rest[0], model, answer)] + rest
}

fn row_above(below: [Fit], model: [Dye], answer: [Dye]) -> List<Fit> {
  proved require not model.is_empty() and is_row(below, model[1..], answer)
  claim is_row(result, model, answer)

  var row = List.filled(answer.size + 1, Fit { errors: model.size })
  for j in reverse 0..answer.size {
    paired = below[j + 1].with_pair(model[0], answer[j])
    row[j] = better(paired, better(below[j], row[j + 1]).with_error())
  }

  row
}
