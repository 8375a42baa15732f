// A guide shows how a strip is made, while it's studied.
import ./dye { Dye, Strip }
import ./placed { PlacedStep, steps_in_place }
import ./recipe { shortest_recipe, weaves }
import ./score { score, steps_add_up }
import ./step { Step }

part proofs/guide

// Each hint is a step that copies a group.
pub type Guide = List<PlacedStep>

pub fn guide_to(model: Strip) -> Guide {
  steps_in_place(shortest_recipe(model)).filter(hint => hint.step is not :block(_))
}
