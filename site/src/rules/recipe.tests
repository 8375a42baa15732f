import ./letters { strip }

expect shortest_recipe([]).is_empty()

test "a strip with no structure takes a step for each block" {
  expect shortest_recipe(strip("YGRBKWGY")).size == 8
}

test "a long strip can have a short recipe" {
  expect shortest_recipe(strip("YGGY YGGY YGGY YGGY"))
    == [:block(:gold), :block(:green), :reverse(2), :repeat(4, 3)]
  expect shortest_recipe(strip("YGR YBR RBY RGY"))
    == [:block(:gold), :block(:green), :block(:red), :recolor(3, :green, :blue), :reverse(6)]
}

test "of two equally short recipes, the one that ends with the longer step is used" {
  // The other repeats gold and green, and then lays the last gold.
  expect shortest_recipe(strip("YGYGY"))
    == [:block(:gold), :block(:green), :block(:gold), :repeat(2, 1)]
}

test "following a recipe gives its strip back" (model: Strip) {
  var woven = List<Dye>()
  for step in shortest_recipe(model) { woven += step.blocks_after(woven) }
  expect woven == model
}
