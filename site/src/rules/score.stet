// How much of a model was carried, in blocks and in ideas.
import ./compare { Mark, compare, distance }
import ./dye { Strip }
import ./recipe { shortest_recipe }
import ./step { Step }

// An idea is a step of the model's shortest recipe. Its blocks begin at `start`, and it's carried
// if there's no error among them.
pub data Idea { step: Step, start: Int, is_carried: Bool }

pub data Score { marks: List<Mark>, ideas: List<Idea> }

pub fn Score.errors(self) -> Int { @marks.count(Mark.is_error) }

pub fn Score.blocks_carried(self) -> Int { @marks.size - @errors() }

pub fn Score.ideas_carried(self) -> Int { @ideas.count(idea => idea.is_carried) }

pub fn score(model: Strip, answer: Strip) -> Score {
  claim result.errors() == distance(model, answer)
  claim result.ideas.map(idea => idea.step) == shortest_recipe(model)

  // An error never spreads: each costs one block and one idea at most.
  claim result.blocks_carried() >= model.size - result.errors()
  claim result.ideas_carried() >= result.ideas.size - result.errors()

  // Nobody is credited with more blocks than they saw, or than they wove.
  claim result.blocks_carried() <= min(model.size, answer.size)

  marks = compare(model, answer)
  proof kept_blocks_are_in_both(marks)
  ideas = judge_ideas(shortest_recipe(model), error_places(marks, model.size))
  Score { marks, ideas }
}

proof fn kept_blocks_are_in_both(marks: [Mark]) {
  claim marks.size - marks.count(Mark.is_error) <= marks.filter_map(Mark.wanted).size
  claim marks.size - marks.count(Mark.is_error) <= marks.filter_map(Mark.woven).size
}

// The block of the model that each error falls on. An extra block falls on the one that it pushed
// along, or else on the last.
fn error_places(marks: [Mark], model_size: Int) -> List<Int> {
  claim result.size == marks.count(Mark.is_error)

  var places = List<Int>(), place = 0
  for mark in marks {
    if mark.is_error() { places.push(min(place, model_size - 1)) }
    if mark.wanted() is not none { place += 1 }
  }

  places
}

fn judge_ideas(recipe: [Step], errors: [Int]) -> List<Idea> {
  claim result.map(idea => idea.step) == recipe
  claim result.count(idea => idea.is_carried) >= result.size - errors.size

  var ideas = List<Idea>(), start = 0
  for step in recipe {
    invariant ideas.count(idea => idea.is_carried) >= ideas.size - errors.count(at => at < start)

    end = start + step.size()
    ideas.push(Idea { step, start, is_carried: not errors.any(at => start <= at < end) })
    start = end
  }

  ideas
}
