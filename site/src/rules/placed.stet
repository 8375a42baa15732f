// A step of a recipe, in its place on the strip. Guides and ideas are both made of these.
import ./step { Step }

// The step's blocks begin at `start`, which is where any group that it copies ends.
pub data PlacedStep { step: Step, start: Int }

pub fn PlacedStep.group_start(self) -> Int { @start - @step.group_size() }

pub fn PlacedStep.end(self) -> Int { @start + @step.size() }

pub fn steps_in_place(recipe: [Step]) -> List<PlacedStep> {
  claim result.size == recipe.size
  claim every i, placed in result {
    placed.step == recipe[i] and placed.start == recipe[..i].sum(Step.size)
  }

  List.filled_by(recipe.size, i => PlacedStep {
    step: recipe[i],
    start: recipe[..i].sum(Step.size),
  })
}
