// How much of a model was carried, in blocks and in ideas.
import ./compare {
  Mark, compare, distance, ideas_spoiled, lines_up, one_slip_is_one_error,
  only_an_exact_copy_has_no_errors,
}
import ./dye { Dye, Strip }
import ./placed { PlacedStep, steps_in_place }
import ./recipe { shortest_recipe, weaves }
import ./step { Step }

part proofs/score

// A color that the answer has only in place of one other color of the weaver's.
pub data StandIn { woven: Dye, wanted: Dye }

// An idea is a step of the model's shortest recipe. It's carried if there's no error among its
// blocks, or none but its `stand_ins`.
pub data Idea { placed: PlacedStep, is_carried: Bool, stand_ins: List<StandIn> }

pub data Score { marks: List<Mark>, ideas: List<Idea> }

pub fn Score.errors(self) -> Int { @marks.count(Mark.is_error) }

pub fn Score.blocks_carried(self) -> Int { @marks.count(Mark.is_kept) }

pub fn Score.ideas_carried(self) -> Int { @ideas.count(idea => idea.is_carried) }

// The block of the model that a column falls on. An extra block falls on the one that it pushed
// along, or else on the last.
pub spec fn falls_on(marks: [Mark], column: Int, model_size: Int) -> Int {
  require 0 <= column <= marks.size

  min(marks[..column].filter_map(Mark.wanted).size, model_size - 1)
}

// Claims use this, so that they don't share a slip with `PlacedStep.end`.
pub spec fn end_of(placed: PlacedStep) -> Int { placed.start + placed.step.size() }

pub spec fn is_within(place: Int, idea: Idea) -> Bool {
  idea.placed.start <= place < end_of(idea.placed)
}

pub spec fn has_error(idea: Idea, marks: [Mark], model_size: Int) -> Bool {
  any column, mark in marks {
    mark is not :kept(_) and is_within(falls_on(marks, column, model_size), idea)
  }
}

// Every block of this color in the answer is paired with the same other color of the weaver's.
pub spec fn stands_in(woven: Dye, wanted: Dye, marks: [Mark]) -> Bool {
  marks.has(:changed(wanted, woven)) and every mark in marks {
    if mark.woven() == some(woven) { mark == :changed(wanted, woven) }
  }
}

// The idea copies a group, and this column has a stand-in that appeared in an earlier idea.
pub spec fn is_excused(column: Int, idea: Idea, marks: [Mark], model_size: Int) -> Bool {
  require 0 <= column < marks.size

  idea.placed.step is not :block(_)
    and marks[column] is :changed(wanted, woven)
    and stands_in(woven, wanted, marks)
    and any earlier, mark in marks {
      mark.woven() == some(woven) and falls_on(marks, earlier, model_size) < idea.placed.start
    }
}

pub spec fn is_lost(idea: Idea, marks: [Mark], model_size: Int) -> Bool {
  any column, mark in marks {
    mark is not :kept(_)
      and is_within(falls_on(marks, column, model_size), idea)
      and not is_excused(column, idea, marks, model_size)
  }
}

pub spec fn names_its_stand_ins(idea: Idea, marks: [Mark], model_size: Int) -> Bool {
  every named: StandIn {
    idea.stand_ins.has(named)
      == (idea.is_carried and any column, mark in marks {
        mark == :changed(named.wanted, named.woven)
          and is_within(falls_on(marks, column, model_size), idea)
      })
  }
}

pub fn score(model: Strip, answer: Strip) -> Score {
  spec starts = steps_in_place(shortest_recipe(model)).map(placed => placed.start)
  claim result.marks == compare(model, answer, starts)
  claim result.errors() == distance(model, answer)
  claim result.ideas.map(idea => idea.placed.step) == shortest_recipe(model)

  // Each idea begins where the one before it ends, and is carried just if all its errors are
  // excused.
  claim every i, idea in result.ideas {
    idea.placed.start == shortest_recipe(model)[..i].sum(Step.size)
  }

  claim every idea in result.ideas {
    idea.is_carried == not is_lost(idea, result.marks, model.size)
  }

  // A carried idea names just the stand-ins among its blocks, and a lost one names none.
  claim every idea in result.ideas { names_its_stand_ins(idea, result.marks, model.size) }

  // An answer that stops early is lined up with the start. For any other, no way that's as good in
  // errors and blocks leaves more ideas without an error.
  claim if answer.is_prefix_of(model) {
    every column, mark in result.marks { mark.is_kept() == (column < answer.size) }
  }

  claim every other: List<Mark> {
    if not answer.is_prefix_of(model)
        and lines_up(other, model, answer)
        and other.count(Mark.is_error) == result.errors()
        and other.count(Mark.is_kept) == result.blocks_carried() {
      result.ideas.count(idea => has_error(idea, result.marks, model.size))
        <= result.ideas.count(idea => has_error(idea, other, model.size))
    }
  } by {
    recipe = shortest_recipe(model)
    compare_counts_the_ideas(result.marks, result.ideas, recipe, starts, model)
    compare_counts_the_ideas(other, result.ideas, recipe, starts, model)
  }

  // The two figures that the player sees count just those blocks and ideas.
  claim result.blocks_carried() == result.marks.count(mark => mark is :kept(_))
  claim result.ideas_carried() == result.ideas.count(idea => idea.is_carried)

  // An error never spreads: each costs one block and one idea at most.
  claim result.blocks_carried() >= model.size - result.errors()
  claim result.ideas_carried() >= result.ideas.size - result.errors()

  // Nobody is credited with more blocks than they saw, or than they wove.
  claim result.blocks_carried() <= min(model.size, answer.size)

  steps = steps_in_place(shortest_recipe(model))
  marks = compare(model, answer, steps.map(placed => placed.start))
  proof kept_blocks_are_in_both(marks)
  slips = find_slips(marks, model.size)
  ideas = judge_ideas(steps, slips)
  prove every idea in ideas {
    idea.is_carried == not is_lost(idea, marks, model.size)
      and names_its_stand_ins(idea, marks, model.size)
  } by {
    slips_tell_all(idea, slips, marks, model.size)
  }

  Score { marks, ideas }
}

// An error, and the block of the model that it falls on.
data Slip { place: Int, stand_in: StandIn? }

fn find_slips(marks: [Mark], model_size: Int) -> List<Slip> {
  claim result.size == marks.count(Mark.is_error)
  claim lists_errors(result, marks, marks.size, model_size)

  var slips = List<Slip>(), place = 0
  for column, mark in marks {
    invariant place == marks[..column].filter_map(Mark.wanted).size

    if mark.is_error() {
      slips.push(Slip { place: min(place, model_size - 1), stand_in: as_stand_in(mark, marks) })
    }

    if mark.wanted() is not none { place += 1 }
  }

  slips
}

fn as_stand_in(mark: Mark, marks: [Mark]) -> StandIn? {
  :changed(wanted, woven) = mark else return none
  if marks.any(other => other.woven() == some(woven) and other != mark) { return none }

  StandIn { woven, wanted }
}

fn judge_ideas(steps: [PlacedStep], slips: [Slip]) -> List<Idea> {
  proved require every i in 1..steps.size { steps[i].start == end_of(steps[i - 1]) }
  claim result.map(idea => idea.placed) == steps
  claim result.count(idea => idea.is_carried) >= result.size - slips.size
  claim every idea in result { is_judged_by(idea, slips) }

  var ideas = List<Idea>()
  for placed in steps {
    invariant if ideas.last() is some(last) {
      ideas.count(idea => idea.is_carried)
        >= ideas.size - slips.count(it => it.place < end_of(last.placed))
    }

    ideas.push(judge_idea(placed, slips))
  }

  ideas
}

fn judge_idea(placed: PlacedStep, slips: [Slip]) -> Idea {
  claim result.placed == placed and is_judged_by(result, slips)

  var stand_ins = List<StandIn>()
  for slip in slips {
    if not (placed.start <= slip.place < placed.end()) { continue }

    // A copy only passes on a wrong color, which has been paid for where it first appeared.
    was_met = slips.any(it => it.place < placed.start and it.stand_in == slip.stand_in)
    if slip.stand_in is some(stand_in) and was_met and placed.step is not :block(_) {
      if not stand_ins.has(stand_in) { stand_ins.push(stand_in) }
    } else {
      return Idea { placed, is_carried: false, stand_ins: [] }
    }
  }

  Idea { placed, is_carried: true, stand_ins }
}
