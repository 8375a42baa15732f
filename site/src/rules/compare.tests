import ./letters { strip }

// Draws the marks as a line: = kept, x changed, - omitted and + extra. The model is one idea.
fn marked(model: Str, answer: Str) -> Text {
  compare(strip(model), strip(answer), [0]).map(symbol).join("")
}

fn symbol(mark: Mark) -> Text {
  match mark {
    :kept(_) => "="
    :changed(_, _) => "x"
    :omitted(_) => "-"
    :extra(_) => "+"
  }
}

test "an omitted block doesn't spoil the blocks after it" {
  expect marked("YGRBKW", "GRBKW") == "-====="
  expect marked("YGRBKW", "YGBKW") == "==-==="
  expect marked("YGRBKW", "YGRBK") == "=====-"
}

test "a wrong block and an extra one are an error each" {
  expect marked("YGRBKW", "YKRBKRW") == "=x===+="
}

test "a repeat that stops early is lined up with the start" {
  expect marked("YGYGYG", "YG") == "==----"
}

expect marked("YGR", "") == "---"
expect marked("", "YG") == "++"

test "of two ways with equally few errors, the one that carries more blocks is used" {
  expect marked("YGRBKWGY", "YGRBKWYR") == "======-=+"
  expect marked("YGRBKW", "YRGBKW") == "=+=-==="
}

test "a block isn't carried at the price of another error" { expect marked("YGR", "RBK") == "xxx" }

// Lists every way, with pairs before extra blocks, and those before omitted ones.
fn all_ways(model: [Dye], answer: [Dye]) -> List<List<Mark>> {
  if model.is_empty() and answer.is_empty() { return [[]] }

  var ways = List<List<Mark>>()
  if (model.first(), answer.first()) is (some(wanted), some(woven)) {
    pair = if wanted == woven { Mark.kept(wanted) } else { Mark.changed(wanted, woven) }
    ways += all_ways(model[1..], answer[1..]).map(rest => [pair] + rest)
  }

  if answer.first() is some(woven) {
    ways += all_ways(model, answer[1..]).map(rest => [Mark.extra(woven)] + rest)
  }

  if model.first() is some(wanted) {
    ways += all_ways(model[1..], answer).map(rest => [Mark.omitted(wanted)] + rest)
  }

  ways
}

fn all_strips(longest: Int) -> List<List<Dye>> {
  if longest == 0 { return [[]] }

  [List<Dye>()] + all_strips(longest - 1).flat_map(rest => strip("YGR").map(dye => [dye] + rest))
}

test "short strips are lined up in the first of the best ways, out of all that there are" {
  strips = all_strips(4)
  for model in strips {
    for answer in strips {
      best =
        all_ways(model, answer).min_by(way => (way.count(Mark.is_error), -way.count(Mark.is_kept)))
      expect some(compare(model, answer, [0])) == best
    }
  }
}
