part of score

proof fn kept_blocks_are_in_both(marks: [Mark]) {
  claim marks.count(Mark.is_kept) + marks.count(Mark.is_error) == marks.size
  claim marks.count(Mark.is_kept) <= marks.filter_map(Mark.wanted).size
  claim marks.count(Mark.is_kept) <= marks.filter_map(Mark.woven).size
}

pub proof fn steps_add_up(recipe: [Step], strip: [Dye], count: Int) {
  require weaves(recipe, strip, count)
  claim recipe.sum(Step.size) == count

  if recipe.last() is some(last) {
    steps_add_up(recipe[..recipe.size - 1], strip, count - last.size())
  }
}

spec fn is_slip_at(slip: Slip, marks: [Mark], column: Int, model_size: Int) -> Bool {
  require 0 <= column < marks.size

  marks[column].is_error()
    and slip.place == falls_on(marks, column, model_size)
    and slip.stand_in == as_stand_in(marks[column], marks)
}

// The slips are the errors in the first `count` columns.
spec fn lists_errors(slips: [Slip], marks: [Mark], count: Int, model_size: Int) -> Bool {
  require count <= marks.size

  (every column in 0..count {
    if marks[column].is_error() {
      any slip in slips { is_slip_at(slip, marks, column, model_size) }
    }
  })
    and every slip in slips {
      any column in 0..count { is_slip_at(slip, marks, column, model_size) }
    }
}

spec fn is_let_off(slip: Slip, idea: Idea, slips: [Slip]) -> Bool {
  idea.placed.step is not :block(_) and slip.stand_in is not none and any earlier in slips {
    earlier.place < idea.placed.start and earlier.stand_in == slip.stand_in
  }
}

spec fn is_judged_by(idea: Idea, slips: [Slip]) -> Bool {
  idea.is_carried == (every slip in slips {
    if is_within(slip.place, idea) { is_let_off(slip, idea, slips) }
  })
    and every named: StandIn {
      idea.stand_ins.has(named)
        == (idea.is_carried
          and any slip in slips { is_within(slip.place, idea) and slip.stand_in == some(named) })
    }
}

proof fn slips_tell_all(idea: Idea, slips: [Slip], marks: [Mark], model_size: Int) {
  require lists_errors(slips, marks, marks.size, model_size) and is_judged_by(idea, slips)
  claim idea.is_carried == not is_lost(idea, marks, model_size)
  claim names_its_stand_ins(idea, marks, model_size)

  prove every slip in slips {
    every column in 0..marks.size {
      if is_slip_at(slip, marks, column, model_size) {
        is_let_off(slip, idea, slips) == is_excused(column, idea, marks, model_size)
      }
    }
  }
}

// The ideas cover the model from end to end, and begin at just these places.
spec fn tile(ideas: [Idea], starts: [Int], model_size: Int) -> Bool {
  ideas.size > 0
    and starts.size == ideas.size
    and ideas[0].placed.start == 0
    and (every i, idea in ideas {
      idea.placed.start == starts[i]
        and end_of(idea.placed)
          == (if i + 1 < ideas.size { ideas[i + 1].placed.start } else { model_size })
    })
}

spec fn has_error_before(column: Int, idea: Idea, marks: [Mark], model_size: Int) -> Bool {
  require column <= marks.size

  any earlier in 0..column {
    marks[earlier].is_error() and is_within(falls_on(marks, earlier, model_size), idea)
  }
}

// `compare` counts spoiled ideas a column at a time. From this column on, which falls on the idea
// numbered `index`, that comes to the same as asking each idea.
proof fn spoiled_ideas_have_errors(
  marks: [Mark],
  column: Int,
  ideas: [Idea],
  index: Int,
  starts: [Int],
  model_size: Int,
) {
  require tile(ideas, starts, model_size) and marks.filter_map(Mark.wanted).size == model_size
  require 0 <= column <= marks.size and 0 <= index < ideas.size
  require is_within(falls_on(marks, column, model_size), ideas[index])

  spec place = marks[..column].filter_map(Mark.wanted).size
  spec is_spoiled = has_error_before(column, ideas[index], marks, model_size)
  claim ideas_spoiled(marks[column..], starts, place, is_spoiled) + Int(is_spoiled)
    == ideas[index..].count(idea => has_error(idea, marks, model_size))

  decreases marks.size - column

  end = end_of(ideas[index].placed)
  prove every i in 0..ideas.size {
    (if i < index { starts[i] < starts[index] })
      and (if i > index { end <= starts[i] < model_size })
  }

  if column == marks.size { return }

  mark = marks[column]
  if mark is :extra(_) or not starts.has(place + 1) {
    spoiled_ideas_have_errors(marks, column + 1, ideas, index, starts, model_size)
    return
  }

  spoiled_ideas_have_errors(marks, column + 1, ideas, index + 1, starts, model_size)
}

proof fn compare_counts_the_ideas(
  marks: [Mark],
  ideas: [Idea],
  recipe: [Step],
  starts: [Int],
  model: [Dye],
) {
  require weaves(recipe, model, model.size) and marks.filter_map(Mark.wanted) == model
  require ideas.map(idea => idea.placed.step) == recipe and starts.size == recipe.size
  require every i, idea in ideas {
    idea.placed.start == recipe[..i].sum(Step.size) and idea.placed.start == starts[i]
  }

  claim if ideas.size > 0 {
    ideas_spoiled(marks, starts, 0, false)
      == ideas.count(idea => has_error(idea, marks, model.size))
  }

  steps_add_up(recipe, model, model.size)
  if ideas.size > 0 {
    spoiled_ideas_have_errors(marks, 0, ideas, 0, starts, model.size)
  }
}

proof fn some_step_has_the_place(recipe: [Step], count: Int, place: Int) {
  require 0 <= count <= recipe.size and 0 <= place < recipe[..count].sum(Step.size)
  claim any i in 0..count {
    recipe[..i].sum(Step.size) <= place < recipe[..i].sum(Step.size) + recipe[i].size()
  }

  if place < recipe[..count - 1].sum(Step.size) {
    some_step_has_the_place(recipe, count - 1, place)
  }
}

proof fn the_first_error_is_not_excused(column: Int, idea: Idea, marks: [Mark], model_size: Int) {
  require marks.find_where(Mark.is_error) == some(column)
  require is_within(falls_on(marks, column, model_size), idea)
  claim not is_excused(column, idea, marks, model_size)
}

pub proof fn only_an_exact_copy_carries_every_idea(model: Strip, answer: Strip) {
  require not model.is_empty()

  spec found = score(model, answer)
  claim (found.ideas_carried() == found.ideas.size) == (answer == model)

  only_an_exact_copy_has_no_errors(model, answer)
  recipe = shortest_recipe(model)
  steps_add_up(recipe, model, model.size)
  if found.marks.find_where(Mark.is_error) is some(column) {
    some_step_has_the_place(recipe, recipe.size, falls_on(found.marks, column, model.size))
    prove every idea in found.ideas {
      if is_within(falls_on(found.marks, column, model.size), idea) {
        is_lost(idea, found.marks, model.size)
      }
    } by {
      the_first_error_is_not_excused(column, idea, found.marks, model.size)
    }
  }
}

pub proof fn one_omission_costs_one_block_and_one_idea(model: Strip, answer: Strip, place: Int) {
  require 0 <= place < model.size and answer == model[..place] + model[place + 1..]

  spec found = score(model, answer)
  claim found.blocks_carried() == model.size - 1
  claim found.ideas_carried() == found.ideas.size - 1

  one_slip_is_one_error(model[..place], model[place], model[place], model[place + 1..])
  only_an_exact_copy_carries_every_idea(model, answer)
}

pub spec fn appears_in(blocks: [Dye], strip: [Dye]) -> Bool {
  any end in blocks.size..=strip.size { strip[end - blocks.size..end] == blocks }
}

// The color that a block of the answer was meant for.
pub spec fn meant(dye: Dye, stand_ins: [StandIn]) -> Dye {
  stand_ins.first_where(it => it.woven == dye)?.wanted else dye
}

// Nobody is credited with an idea unless its blocks are in their answer, side by side, once the
// stand-ins that it names are put right.
pub proof fn a_carried_idea_was_woven(model: Strip, answer: Strip, index: Int) {
  require 0 <= index < score(model, answer).ideas.size

  spec idea = score(model, answer).ideas[index]
  claim if idea.is_carried {
    appears_in(
      model[idea.placed.start..end_of(idea.placed)],
      answer.map(dye => meant(dye, idea.stand_ins)),
    )
  }

  recipe = shortest_recipe(model)
  steps_add_up(recipe, model, model.size)
  marks = score(model, answer).marks
  if idea.is_carried {
    a_carried_idea_is_paired(idea, marks, model.size)
    is_copied_up_to(
      marks.size,
      idea,
      marks,
      model,
      answer,
      answer.map(dye => meant(dye, idea.stand_ins)),
    )
  }
}

// Each of the idea's columns has a block of the answer that was meant for the weaver's.
spec fn is_paired(idea: Idea, marks: [Mark], model_size: Int) -> Bool {
  every column, mark in marks {
    if is_within(falls_on(marks, column, model_size), idea) {
      mark.woven() is some(dye) and mark.wanted() == some(meant(dye, idea.stand_ins))
    }
  }
}

proof fn a_carried_idea_is_paired(idea: Idea, marks: [Mark], model_size: Int) {
  require idea.is_carried
    and not is_lost(idea, marks, model_size)
    and names_its_stand_ins(idea, marks, model_size)
  claim is_paired(idea, marks, model_size)

  prove every column, mark in marks {
    if is_within(falls_on(marks, column, model_size), idea) and mark is :changed(wanted, woven) {
      idea.stand_ins.has(StandIn { woven, wanted })
    }
  }
}

// Goes a column at a time. Partway through the idea, the righted answer ends with its blocks so
// far.
proof fn is_copied_up_to(
  column: Int,
  idea: Idea,
  marks: [Mark],
  model: [Dye],
  answer: [Dye],
  righted: [Dye],
) {
  require lines_up(marks, model, answer) and is_paired(idea, marks, model.size)
  require righted.size == answer.size
    and every at, dye in answer { righted[at] == meant(dye, idea.stand_ins) }
  require 0 <= column <= marks.size and 0 <= idea.placed.start and end_of(idea.placed) <= model.size

  spec end = end_of(idea.placed)
  spec i = marks[..column].filter_map(Mark.wanted).size
  spec j = marks[..column].filter_map(Mark.woven).size
  claim i <= model.size and j <= answer.size
  claim if idea.placed.start <= i < end {
    i - idea.placed.start <= j
      and righted[j - (i - idea.placed.start)..j] == model[idea.placed.start..i]
  }

  claim if i >= end { appears_in(model[idea.placed.start..end], righted) }

  if column > 0 {
    is_copied_up_to(column - 1, idea, marks, model, answer, righted)
    prove marks == marks[..column - 1] + [marks[column - 1]] + marks[column..]
    prove if idea.placed.start <= falls_on(marks, column - 1, model.size) < end {
      marks[column - 1] is :kept(_) | :changed(_, _)
        and i == marks[..column - 1].filter_map(Mark.wanted).size + 1
        and j == marks[..column - 1].filter_map(Mark.woven).size + 1
        and righted[j - 1] == model[i - 1]
    }
  }
}
