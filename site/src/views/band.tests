import ../rules/dye { Strip }
import ../rules/score { score }

test "each extra block has a mark of its own, within the band" (model: Strip, answer: Strip) {
  marks = score(model, answer).marks
  places = knot_places(marks)
  expect places.size == marks.count(mark => mark is :extra(_))
  for i, (x, y) in places {
    expect 0 <= x <= model.size * block_width and 0.0 < y < F64(block_height)
    expect not places[..i].has((x, y))
  }
}
