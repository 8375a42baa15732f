// A guide shows how a strip is made, while it's studied.
import ./dye { Dye, Strip }
import ./recipe { shortest_recipe }
import ./score { Idea, score }
import ./step { Step }

// A step that copies a group. The group ends at `start`, which is where the copy begins.
pub data Hint { step: Step, start: Int }

pub type Guide = List<Hint>

pub fn Hint.group_start(self) -> Int { @start - @step.group_size() }

pub fn Hint.end(self) -> Int { @start + @step.size() }

pub fn guide_to(model: Strip) -> Guide {
  recipe = shortest_recipe(model)
  hints =
    List.filled_by(recipe.size, i => Hint { step: recipe[i], start: recipe[..i].sum(Step.size) })
  hints.filter(hint => hint.step is not :block(_))
}

// Whatever is woven, the guide had just the copies among the ideas that it's scored by, in order.
pub proof fn a_guide_shows_the_scored_ideas(model: Strip, answer: Strip) {
  claim guide_to(model)
    == score(model, answer).ideas
      .map(idea => Hint { step: idea.step, start: idea.start })
      .filter(hint => hint.step is not :block(_))
}

// A guide never misleads: following a hint gives the very blocks that it marks.
pub proof fn every_hint_is_true(model: Strip) {
  claim every hint in guide_to(model) {
    0 <= hint.group_start() < hint.start < hint.end() <= model.size
      and hint.step.adds(model[..hint.start], model[hint.start..hint.end()])
  }
}
