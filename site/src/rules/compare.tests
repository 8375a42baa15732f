import ./letters { strip }

// Draws the marks as a line: = kept, x changed, - omitted and + extra.
fn marked(model: Str, answer: Str) -> Text {
  compare(strip(model), strip(answer)).map(symbol).join("")
}

fn symbol(mark: Mark) -> Text {
  match mark {
    :kept(_) => "="
    :changed(_, _) => "x"
    :omitted(_) => "-"
    :extra(_) => "+"
  }
}

test "an omitted block doesn't spoil the blocks after it" {
  expect marked("YGRBKW", "GRBKW") == "-====="
  expect marked("YGRBKW", "YGBKW") == "==-==="
  expect marked("YGRBKW", "YGRBK") == "=====-"
}

test "a wrong block and an extra one are an error each" {
  expect marked("YGRBKW", "YKRBKRW") == "=x===+="
}

test "a repeat that stops early is lined up with the start" {
  expect marked("YGYGYG", "YG") == "==----"
}

expect marked("YGR", "") == "---"
expect marked("", "YG") == "++"
