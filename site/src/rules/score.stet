// How much of a model was carried, in blocks and in ideas.
import ./compare {
  Mark, compare, distance, ideas_spoiled, lines_up, one_slip_is_one_error,
  only_an_exact_copy_has_no_errors,
}
import ./dye { Dye, Strip }
import ./recipe { shortest_recipe, weaves }
import ./step { Step }

part proofs/score

// A color that the answer has only in place of one other color of the weaver's.
pub data StandIn { woven: Dye, wanted: Dye }

// An idea is a step of the model's shortest recipe. Its blocks begin at `start`. It's carried if
// there's no error among them, or none but its `stand_ins`.
pub data Idea { step: Step, start: Int, is_carried: Bool, stand_ins: List<StandIn> }

pub data Score { marks: List<Mark>, ideas: List<Idea> }

pub fn Score.errors(self) -> Int { @marks.count(Mark.is_error) }

pub fn Score.blocks_carried(self) -> Int { @marks.count(Mark.is_kept) }

pub fn Score.ideas_carried(self) -> Int { @ideas.count(idea => idea.is_carried) }

// The block of the model that a column falls on. An extra block falls on the one that it pushed
// along, or else on the last.
pub spec fn falls_on(marks: [Mark], column: Int, model_size: Int) -> Int {
  require 0 <= column <= marks.size

  min(marks[..column].filter_map(Mark.wanted).size, model_size - 1)
}

pub spec fn has_error(idea: Idea, marks: [Mark], model_size: Int) -> Bool {
  any column, mark in marks {
    mark is not :kept(_)
      and idea.start <= falls_on(marks, column, model_size) < idea.start + idea.step.size()
  }
}

// Every block of this color in the answer is paired with the same other color of the weaver's.
pub spec fn stands_in(woven: Dye, wanted: Dye, marks: [Mark]) -> Bool {
  marks.has(:changed(wanted, woven)) and every mark in marks {
    if mark.woven() == some(woven) { mark == :changed(wanted, woven) }
  }
}

// The idea copies a group, and this column has a stand-in that appeared in an earlier idea.
pub spec fn is_excused(column: Int, idea: Idea, marks: [Mark], model_size: Int) -> Bool {
  require 0 <= column < marks.size

  idea.step is not :block(_)
    and marks[column] is :changed(wanted, woven)
    and stands_in(woven, wanted, marks)
    and any earlier, mark in marks {
      mark.woven() == some(woven) and falls_on(marks, earlier, model_size) < idea.start
    }
}

pub spec fn is_lost(idea: Idea, marks: [Mark], model_size: Int) -> Bool {
  any column, mark in marks {
    mark is not :kept(_)
      and idea.start <= falls_on(marks, column, model_size) < idea.start + idea.step.size()
      and not is_excused(column, idea, marks, model_size)
  }
}

pub spec fn names_its_stand_ins(idea: Idea, marks: [Mark], model_size: Int) -> Bool {
  every named: StandIn {
    idea.stand_ins.has(named)
      == (idea.is_carried and any column, mark in marks {
        mark == :changed(named.wanted, named.woven)
          and idea.start <= falls_on(marks, column, model_size) < idea.start + idea.step.size()
      })
  }
}

pub fn score(model: Strip, answer: Strip) -> Score {
  claim result.marks == compare(model, answer, starts_of(shortest_recipe(model)))
  claim result.errors() == distance(model, answer)
  claim result.ideas.map(idea => idea.step) == shortest_recipe(model)

  // Each idea begins where the one before it ends, and is carried just if all its errors are
  // excused.
  claim every i, idea in result.ideas { idea.start == shortest_recipe(model)[..i].sum(Step.size) }
  claim every idea in result.ideas {
    idea.is_carried == not is_lost(idea, result.marks, model.size)
  }

  // A carried idea names just the stand-ins among its blocks, and a lost one names none.
  claim every idea in result.ideas { names_its_stand_ins(idea, result.marks, model.size) }

  // An answer that stops early is lined up with the start. For any other, no way that's as good in
  // errors and blocks leaves more ideas without an error.
  claim if answer.is_prefix_of(model) {
    every column, mark in result.marks { mark.is_kept() == (column < answer.size) }
  }

  claim every other: List<Mark> {
    if not answer.is_prefix_of(model)
        and lines_up(other, model, answer)
        and other.count(Mark.is_error) == result.errors()
        and other.count(Mark.is_kept) == result.blocks_carried() {
      result.ideas.count(idea => has_error(idea, result.marks, model.size))
        <= result.ideas.count(idea => has_error(idea, other, model.size))
    }
  } by {
    recipe = shortest_recipe(model)
    compare_counts_the_ideas(result.marks, result.ideas, recipe, starts_of(recipe), model)
    compare_counts_the_ideas(other, result.ideas, recipe, starts_of(recipe), model)
  }

  // The two figures that the player sees count just those blocks and ideas.
  claim result.blocks_carried() == result.marks.count(mark => mark is :kept(_))
  claim result.ideas_carried() == result.ideas.count(idea => idea.is_carried)

  // An error never spreads: each costs one block and one idea at most.
  claim result.blocks_carried() >= model.size - result.errors()
  claim result.ideas_carried() >= result.ideas.size - result.errors()

  // Nobody is credited with more blocks than they saw, or than they wove.
  claim result.blocks_carried() <= min(model.size, answer.size)

  recipe = shortest_recipe(model)
  marks = compare(model, answer, starts_of(recipe))
  proof kept_blocks_are_in_both(marks)
  slips = find_slips(marks, model.size)
  ideas = judge_ideas(recipe, slips)
  prove every idea in ideas {
    idea.is_carried == not is_lost(idea, marks, model.size)
      and names_its_stand_ins(idea, marks, model.size)
  } by {
    slips_tell_all(idea, slips, marks, model.size)
  }

  Score { marks, ideas }
}

// The place of each step's first block.
fn starts_of(recipe: [Step]) -> List<Int> {
  List.filled_by(recipe.size, i => recipe[..i].sum(Step.size))
}

// An error, and the block of the model that it falls on.
data Slip { place: Int, stand_in: StandIn? }

fn find_slips(marks: [Mark], model_size: Int) -> List<Slip> {
  claim result.size == marks.count(Mark.is_error)
  claim lists_errors(result, marks, marks.size, model_size)

  var slips = List<Slip>(), place = 0
  for column, mark in marks {
    invariant place == marks[..column].filter_map(Mark.wanted).size

    if mark.is_error() {
      slips.push(Slip { place: min(place, model_size - 1), stand_in: as_stand_in(mark, marks) })
    }

    if mark.wanted() is not none { place += 1 }
  }

  slips
}

fn as_stand_in(mark: Mark, marks: [Mark]) -> StandIn? {
  :changed(wanted, woven) = mark else return none
  if marks.any(other => other.woven() == some(woven) and other != mark) { return none }

  StandIn { woven, wanted }
}

fn judge_ideas(recipe: [Step], slips: [Slip]) -> List<Idea> {
  claim result.map(idea => idea.step) == recipe
  claim result.count(idea => idea.is_carried) >= result.size - slips.size
  claim every i, idea in result { idea.start == recipe[..i].sum(Step.size) }
  claim every idea in result { is_judged_by(idea, slips) }

  var ideas = List<Idea>(), start = 0
  for step in recipe {
    invariant ideas.count(idea => idea.is_carried)
      >= ideas.size - slips.count(it => it.place < start)

    ideas.push(judge_idea(step, start, slips))
    start += step.size()
  }

  ideas
}

fn judge_idea(step: Step, start: Int, slips: [Slip]) -> Idea {
  claim result.step == step and result.start == start and is_judged_by(result, slips)

  var stand_ins = List<StandIn>()
  for slip in slips {
    if not (start <= slip.place < start + step.size()) { continue }

    // A copy only passes on a wrong color, which has been paid for where it first appeared.
    was_met = slips.any(it => it.place < start and it.stand_in == slip.stand_in)
    if slip.stand_in is some(stand_in) and was_met and step is not :block(_) {
      if not stand_ins.has(stand_in) { stand_ins.push(stand_in) }
    } else {
      return Idea { step, start, is_carried: false, stand_ins: [] }
    }
  }

  Idea { step, start, is_carried: true, stand_ins }
}
