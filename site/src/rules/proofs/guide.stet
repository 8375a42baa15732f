part of guide

// Whatever is woven, the guide had just the copies among the ideas that it's scored by, in order.
pub proof fn a_guide_shows_the_scored_ideas(model: Strip, answer: Strip) {
  claim guide_to(model) == score(model, answer).ideas
    .map(idea => idea.placed)
    .filter(hint => hint.step is not :block(_))

  prove steps_in_place(shortest_recipe(model))
    == score(model, answer).ideas.map(idea => idea.placed)
}

// A guide never misleads: following a hint gives the very blocks that it marks.
pub proof fn every_hint_is_true(model: Strip) {
  claim every hint in guide_to(model) {
    0 <= hint.group_start() < hint.start < hint.end() <= model.size
      and hint.step.adds(model[..hint.start], model[hint.start..hint.end()])
  }

  recipe = shortest_recipe(model)
  prove every i, hint in steps_in_place(recipe) {
    0 <= hint.start
      and hint.end() <= model.size
      and hint.step.adds(model[..hint.start], model[hint.start..hint.end()])
  } by {
    a_step_adds_its_blocks(recipe, model, model.size, i)
  }
}

proof fn a_step_adds_its_blocks(recipe: [Step], strip: [Dye], count: Int, i: Int) {
  require weaves(recipe, strip, count) and 0 <= i < recipe.size

  spec start = recipe[..i].sum(Step.size)
  spec end = start + recipe[i].size()
  claim 0 <= start
    and end <= count <= strip.size
    and recipe[i].adds(strip[..start], strip[start..end])

  (earlier, last_start) = (recipe[..recipe.size - 1], count - recipe[recipe.size - 1].size())
  if i < earlier.size {
    a_step_adds_its_blocks(earlier, strip, last_start, i)
  } else {
    steps_add_up(earlier, strip, last_start)
  }
}
