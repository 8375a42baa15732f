// Lines an answer up with its model. It's given only the answer's list of blocks, so it can't
// matter how the answer was entered.
import ./dye { Dye }

part proofs/compare

// One column of the two strips, once they're lined up.
pub type Mark = kept(Dye) | changed(wanted: Dye, woven: Dye) | omitted(Dye) | extra(Dye)

pub fn Mark.is_kept(self) -> Bool { self is :kept(_) }

pub fn Mark.is_error(self) -> Bool { self is not :kept(_) }

pub fn Mark.wanted(self) -> Dye? {
  match self {
    :kept(dye) | :changed(dye, _) | :omitted(dye) => dye
    :extra(_) => none
  }
}

pub fn Mark.woven(self) -> Dye? {
  match self {
    :kept(dye) | :changed(_, dye) | :extra(dye) => dye
    :omitted(_) => none
  }
}

// The fewest blocks to change, omit or add that turn the model into the answer. This is
// Levenshtein's distance.
pub spec fn distance(model: [Dye], answer: [Dye]) -> Int {
  claim (model.size - answer.size).abs() <= result <= max(model.size, answer.size)

  if model.is_empty() or answer.is_empty() { return model.size + answer.size }

  paired = distance(model[1..], answer[1..]) + (if model[0] == answer[0] { 0 } else { 1 })
  min(paired, 1 + min(distance(model[1..], answer), distance(model, answer[1..])))
}

// The marks have every block of both strips, in order, and no others.
pub spec fn lines_up(marks: [Mark], model: [Dye], answer: [Dye]) -> Bool {
  marks.filter_map(Mark.wanted) == model and marks.filter_map(Mark.woven) == answer
}

// A mark falls on one block of the model. `is_spoiled` says that the block's idea already has an
// error, and `is_last` that another idea begins after it. Gives `is_spoiled` for the next mark.
fn Mark.leaves_spoiled(self, is_spoiled: Bool, is_last: Bool) -> Bool {
  self is :extra(_) or (not is_last and (is_spoiled or @is_error()))
}

// How many more ideas get an error from these marks, which begin at the model's block `place`.
pub spec fn ideas_spoiled(marks: [Mark], starts: [Int], place: Int, is_spoiled: Bool) -> Int {
  mark = marks.first() else return 0
  next = if mark is :extra(_) { place } else { place + 1 }
  Int(mark.is_error() and not is_spoiled) + ideas_spoiled(
    marks[1..],
    starts,
    next,
    mark.leaves_spoiled(is_spoiled, starts.has(place + 1)),
  )
}

// `starts` has the places in the model at which an idea begins.
//
// Where several ways are as good in errors, blocks and ideas, blocks pair off as early as they can,
// as they would for someone who compared the strips from the left. After that, an extra block goes
// before an omitted one, so that exchanging two neighbors isn't blamed on the block after them.
pub fn compare(model: [Dye], answer: [Dye], starts: [Int]) -> List<Mark> {
  claim result.count(Mark.is_error) == distance(model, answer)
  claim result.filter_map(Mark.wanted) == model
  claim result.filter_map(Mark.woven) == answer

  // No other way has fewer errors, and none with as few carries more blocks.
  claim every other: List<Mark> {
    if lines_up(other, model, answer) {
      result.count(Mark.is_error) < other.count(Mark.is_error)
        or (result.count(Mark.is_error) == other.count(Mark.is_error)
          and result.count(Mark.is_kept) >= other.count(Mark.is_kept))
    }
  } by {
    no_way_is_better(other, model, answer)
  }

  // The model's start is lined up with it. For any other answer, a tie goes to the most ideas.
  claim if answer.is_prefix_of(model) {
    every column, mark in result { mark.is_kept() == (column < answer.size) }
  }

  claim every other: List<Mark> {
    if not answer.is_prefix_of(model)
        and lines_up(other, model, answer)
        and other.count(Mark.is_error) == result.count(Mark.is_error)
        and other.count(Mark.is_kept) == result.count(Mark.is_kept) {
      ideas_spoiled(result, starts, 0, false) <= ideas_spoiled(other, starts, 0, false)
    }
  } by {
    no_way_spoils_fewer(other, model, answer, starts, 0, false)
  }

  // A right block is never marked as wrong.
  claim every mark in result {
    if mark is :changed(wanted, woven) { wanted != woven }
  }

  // Someone who stopped early mustn't be credited with later ideas that happen to look the same.
  if model.starts_with(answer) {
    proof a_start_lacks_just_the_rest(model, answer)
    return from_the_start(model, answer)
  }

  best = best_fits(model, answer, starts, 0)
  var marks = List<Mark>(), i = 0, j = 0, is_spoiled = false
  while i < model.size or j < answer.size {
    invariant 0 <= i <= model.size and 0 <= j <= answer.size
    invariant marks.count(Mark.is_error) + best[i][j].given(is_spoiled).errors
      == best[0][0].if_whole.errors
    invariant marks.count(Mark.is_kept) + best[i][j].given(is_spoiled).kept
      == best[0][0].if_whole.kept
    invariant ideas_spoiled(marks, starts, 0, false) + best[i][j].given(is_spoiled).spoiled
      == best[0][0].if_whole.spoiled
    invariant is_spoiled == ends_spoiled(marks, starts, 0, false)
    invariant marks.filter_map(Mark.wanted) == model[..i]
    invariant marks.filter_map(Mark.woven) == answer[..j]

    (goal, is_last) = (best[i][j].given(is_spoiled), starts.has(i + 1))
    can_pair = i < model.size and j < answer.size
    mark: Mark = if can_pair
        and goal == best[i + 1][j + 1].after(pair(model[i], answer[j]), is_spoiled, is_last) {
      pair(model[i], answer[j])
    } else if j < answer.size
        and goal == best[i][j + 1].after(:extra(answer[j]), is_spoiled, is_last) {
      :extra(answer[j])
    } else {
      :omitted(model[i])
    }

    proof one_more_mark(marks, mark, starts, 0, false)
    marks.push(mark)
    is_spoiled = mark.leaves_spoiled(is_spoiled, is_last)
    if mark is not :extra(_) { i += 1 }
    if mark is not :omitted(_) { j += 1 }
  }

  prove marks.count(Mark.is_kept) == most_kept(model, answer)
  marks
}

fn from_the_start(model: [Dye], answer: [Dye]) -> List<Mark> {
  proved require answer.is_prefix_of(model)
  claim lines_up(result, model, answer)
  claim result.count(Mark.is_kept) == answer.size
    and result.count(Mark.is_error) == model.size - answer.size
  claim result.size == model.size and every i, mark in result {
    mark.is_kept() == (i < answer.size) and mark is not :changed(_, _)
  }

  var marks = List<Mark>()
  for dye in answer { marks.push(:kept(dye)) }
  for dye in model[answer.size..] { marks.push(:omitted(dye)) }

  marks
}

fn pair(wanted: Dye, woven: Dye) -> Mark {
  if wanted == woven { :kept(wanted) } else { :changed(wanted, woven) }
}

// How well two strips agree, in one way of lining them up. `spoiled` counts ideas.
data Fit { errors: Int, kept: Int = 0, spoiled: Int = 0 }

fn Fit.or_better(self, other: Fit) -> Fit {
  if @errors != other.errors {
    return if @errors < other.errors { self } else { other }
  }

  if @kept != other.kept {
    return if @kept > other.kept { self } else { other }
  }

  if @spoiled <= other.spoiled { self } else { other }
}

// The best fit of two tails depends on what came before them, since an idea is spoiled only once.
data Fits { if_whole: Fit, if_spoiled: Fit }

fn Fits.given(self, is_spoiled: Bool) -> Fit {
  if is_spoiled { @if_spoiled } else { @if_whole }
}

// The best fit that has this mark, and then these tails.
fn Fits.after(self, mark: Mark, is_spoiled: Bool, is_last: Bool) -> Fit {
  rest = @given(mark.leaves_spoiled(is_spoiled, is_last))
  if mark.is_kept() { return Fit { ..rest, kept: rest.kept + 1 } }

  Fit { ..rest, errors: rest.errors + 1, spoiled: rest.spoiled + Int(not is_spoiled) }
}

fn Fits.with_mark(self, mark: Mark, is_last: Bool) -> Fits {
  Fits { if_whole: @after(mark, false, is_last), if_spoiled: @after(mark, true, is_last) }
}

fn better(one: Fits, other: Fits) -> Fits {
  Fits {
    if_whole: one.if_whole.or_better(other.if_whole),
    if_spoiled: one.if_spoiled.or_better(other.if_spoiled),
  }
}

// A row has the best fits of the model's tail, which begins at `place`, with each tail of the
// answer.
spec fn is_row(row: [Fits], model: [Dye], answer: [Dye], starts: [Int], place: Int) -> Bool {
  row.size == answer.size + 1
    and every j in 0..row.size { are_best(row[j], model, answer[j..], starts, place) }
}

// Has a row for each tail of the model. `place` is how many of its blocks were already left off.
fn best_fits(model: [Dye], answer: [Dye], starts: [Int], place: Int) -> List<List<Fits>> {
  claim result.size == model.size + 1
  claim every i in 0..result.size { is_row(result[i], model[i..], answer, starts, place + i) }

  if model.is_empty() {
    return [List.filled_by(answer.size + 1, j => only_extras(answer.size - j))]
  }

  rest = best_fits(model[1..], answer, starts, place + 1)
  [row_above(rest[0], model, answer, starts, place)] + rest
}

// Extra blocks at the end all fall on the last idea.
fn only_extras(count: Int) -> Fits {
  Fits {
    if_whole: Fit { errors: count, spoiled: min(count, 1) },
    if_spoiled: Fit { errors: count },
  }
}

fn row_above(below: [Fits], model: [Dye], answer: [Dye], starts: [Int], place: Int) -> List<Fits> {
  proved require not model.is_empty() and is_row(below, model[1..], answer, starts, place + 1)
  claim is_row(result, model, answer, starts, place)

  is_last = starts.has(place + 1)
  var row = List.filled(answer.size + 1, below[answer.size].with_mark(:omitted(model[0]), is_last))
  for j in reverse 0..answer.size {
    paired = below[j + 1].with_mark(pair(model[0], answer[j]), is_last)
    extra = row[j + 1].with_mark(:extra(answer[j]), is_last)
    omitted = below[j].with_mark(:omitted(model[0]), is_last)
    row[j] = better(paired, better(extra, omitted))
  }

  row
}
