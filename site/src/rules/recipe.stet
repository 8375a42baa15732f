// A recipe is a list of steps. A strip's complexity is the length of its shortest recipe, so it's
// a fact about the blocks, and not about how they happened to be invented.
import ./dye { Dye, Strip }
import ./step { Step, step_that_adds }

// Whether following the recipe on an empty loom gives the strip's first `count` blocks.
pub spec fn weaves(recipe: [Step], strip: [Dye], count: Int) -> Bool {
  last = recipe.last() else return count == 0
  start = count - last.size()
  0 <= start
    and count <= strip.size
    and last.adds(strip[..start], strip[start..count])
    and weaves(recipe[..recipe.size - 1], strip, start)
}

pub spec fn is_shortest(recipe: [Step], strip: [Dye], count: Int) -> Bool {
  weaves(recipe, strip, count) and every other: List<Step> {
    if weaves(other, strip, count) { recipe.size <= other.size }
  }
}

// No recipe that's as short ends with a longer step, and the same goes for the steps before it.
pub spec fn has_longest_later_steps(recipe: [Step], strip: [Dye], count: Int) -> Bool {
  last = recipe.last() else return true
  has_longest_later_steps(recipe[..recipe.size - 1], strip, count - last.size())
    and every other: List<Step> {
      if weaves(other, strip, count) and other.size == recipe.size {
        other[other.size - 1].size() <= last.size()
      }
    }
}

pub fn shortest_recipe(strip: Strip) -> List<Step> {
  claim is_shortest(result, strip, strip.size)
  claim has_longest_later_steps(result, strip, strip.size)

  // It's run on saved strips as they're read, and those may hold anything.
  claim never panics

  // Item n is the shortest recipe for the first n blocks.
  var shortest: List<List<Step>> = [[]]
  while shortest.size <= strip.size { shortest.push(one_block_further(shortest, strip)) }

  shortest[strip.size]
}

// The shortest recipe for one more block is an earlier one with a step added. A tie goes to the
// longest last step, which is the easiest to see.
fn one_block_further(shortest: [List<Step>], strip: [Dye]) -> List<Step> {
  proved require 1 <= shortest.size <= strip.size
  proved require every count in 0..shortest.size { is_shortest(shortest[count], strip, count) }
  proved require every count in 0..shortest.size {
    has_longest_later_steps(shortest[count], strip, count)
  }

  claim is_shortest(result, strip, shortest.size)
  claim has_longest_later_steps(result, strip, shortest.size)

  end = shortest.size
  var best = shortest[end - 1] + [Step.block(strip[end - 1])]
  for start in reverse 0..end {
    invariant weaves(best, strip, end)
    invariant best[..best.size - 1] == shortest[end - best[best.size - 1].size()]
    invariant every tried in start..end {
      every step: Step {
        if step.adds(strip[..tried], strip[tried..end]) {
          best.size <= shortest[tried].size
            or (best.size == shortest[tried].size + 1 and best[best.size - 1].size() >= end - tried)
        }
      }
    }

    if shortest[start].size >= best.size { continue }
    step = step_that_adds(strip[..start], strip[start..end]) else continue
    best = shortest[start] + [step]
  }

  best
}
