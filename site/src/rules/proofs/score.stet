part of score

proof fn kept_blocks_are_in_both(marks: [Mark]) {
  claim marks.count(Mark.is_kept) + marks.count(Mark.is_error) == marks.size
  claim marks.count(Mark.is_kept) <= marks.filter_map(Mark.wanted).size
  claim marks.count(Mark.is_kept) <= marks.filter_map(Mark.woven).size
}

proof fn steps_add_up(recipe: [Step], strip: [Dye], count: Int) {
  require weaves(recipe, strip, count)
  claim recipe.sum(Step.size) == count

  if recipe.last() is some(last) {
    steps_add_up(recipe[..recipe.size - 1], strip, count - last.size())
  }
}

// The places are those of the errors in the first `count` columns.
spec fn lists_errors(places: [Int], marks: [Mark], count: Int, model_size: Int) -> Bool {
  require count <= marks.size

  (every column in 0..count {
    if marks[column].is_error() { places.has(falls_on(marks, column, model_size)) }
  })
    and every place in places {
      any column in 0..count {
        marks[column].is_error() and falls_on(marks, column, model_size) == place
      }
    }
}

proof fn some_step_has_the_place(recipe: [Step], count: Int, place: Int) {
  require 0 <= count <= recipe.size and 0 <= place < recipe[..count].sum(Step.size)
  claim any i in 0..count {
    recipe[..i].sum(Step.size) <= place < recipe[..i].sum(Step.size) + recipe[i].size()
  }

  if place < recipe[..count - 1].sum(Step.size) {
    some_step_has_the_place(recipe, count - 1, place)
  }
}

pub proof fn only_an_exact_copy_carries_every_idea(model: Strip, answer: Strip) {
  require not model.is_empty()

  spec found = score(model, answer)
  claim (found.ideas_carried() == found.ideas.size) == (answer == model)

  only_an_exact_copy_has_no_errors(model, answer)
  recipe = shortest_recipe(model)
  steps_add_up(recipe, model, model.size)
  if found.marks.find_where(Mark.is_error) is some(column) {
    some_step_has_the_place(recipe, recipe.size, falls_on(found.marks, column, model.size))
  }
}

pub proof fn one_omission_costs_one_block_and_one_idea(model: Strip, answer: Strip, place: Int) {
  require 0 <= place < model.size and answer == model[..place] + model[place + 1..]

  spec found = score(model, answer)
  claim found.blocks_carried() == model.size - 1
  claim found.ideas_carried() == found.ideas.size - 1

  one_slip_is_one_error(model[..place], model[place], model[place], model[place + 1..])
  only_an_exact_copy_carries_every_idea(model, answer)
}

pub spec fn appears_in(blocks: [Dye], strip: [Dye]) -> Bool {
  any end in blocks.size..=strip.size { strip[end - blocks.size..end] == blocks }
}

// Nobody is credited with an idea unless its blocks are in their answer, side by side.
pub proof fn a_carried_idea_was_woven(model: Strip, answer: Strip, index: Int) {
  require 0 <= index < score(model, answer).ideas.size

  spec idea = score(model, answer).ideas[index]
  claim if idea.is_carried {
    appears_in(model[idea.start..idea.start + idea.step.size()], answer)
  }

  recipe = shortest_recipe(model)
  steps_add_up(recipe, model, model.size)
  marks = score(model, answer).marks
  if idea.is_carried { is_copied_up_to(marks.size, idea, marks, model, answer) }
}

// Goes a column at a time. Partway through the idea, the answer ends with its blocks so far.
proof fn is_copied_up_to(column: Int, idea: Idea, marks: [Mark], model: [Dye], answer: [Dye]) {
  require lines_up(marks, model, answer) and not has_error(idea, marks, model.size)
  require 0 <= column <= marks.size
    and 0 <= idea.start
    and idea.start + idea.step.size() <= model.size

  spec end = idea.start + idea.step.size()
  spec i = marks[..column].filter_map(Mark.wanted).size
  spec j = marks[..column].filter_map(Mark.woven).size
  claim i <= model.size and j <= answer.size
  claim if idea.start <= i < end {
    i - idea.start <= j and answer[j - (i - idea.start)..j] == model[idea.start..i]
  }

  claim if i >= end { appears_in(model[idea.start..end], answer) }

  if column > 0 {
    is_copied_up_to(column - 1, idea, marks, model, answer)
    prove marks == marks[..column - 1] + [marks[column - 1]] + marks[column..]
    prove if idea.start <= falls_on(marks, column - 1, model.size) < end {
      marks[column - 1].is_kept()
    }
  }
}
