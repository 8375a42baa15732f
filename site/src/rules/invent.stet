// Invents strips by following random steps. Random steps often make something simpler than they
// meant to, so a strip is kept only if its shortest recipe is as long as was asked.
import random
import ./dye { Dye, Strip, is_same_pattern }
import ./plan { Assignment }
import ./recipe { shortest_recipe }
import ./step { Step }

pub fn meets(strip: Strip, assignment: Assignment) -> Bool {
  strip.size == assignment.length
    and shortest_recipe(strip).size == assignment.steps
    and not (assignment.unlike is some(other) and is_same_pattern(other, strip))
}

pub fn invent(assignment: Assignment, seed: Int) -> Strip {
  claim meets(result, assignment)

  var rng = random.new(seed)
  loop {
    strip = improvise(assignment, edit rng) else continue
    if is_lively(strip, assignment) and meets(strip, assignment) { return strip }
  }
}

// Three blocks of one dye are hard to count, and too few dyes are dull.
fn is_lively(strip: [Dye], assignment: Assignment) -> Bool {
  for i in 2..strip.size {
    if strip[i] == strip[i - 1] and strip[i] == strip[i - 2] { return false }
  }

  Dye.all.count(dye => strip.has(dye)) >= assignment.steps / 2
}

// Lays single blocks for half of the steps, and then mostly copies. Gives none if it overshoots.
fn improvise(assignment: Assignment, edit rng: random.Rng) -> Strip? {
  var strip = List<Dye>(), starts = List<Int>()
  for taken in 0..assignment.steps {
    has_room_to_copy = assignment.length - strip.size > assignment.steps - taken
    step = if has_room_to_copy and taken >= assignment.steps / 2 and rng.chance(0.7) {
      // The eye finds a group most easily if it begins with the strip, or else with a step.
      groups = starts.map(start => strip.size - start).filter(size => size >= 3)
      group = if rng.chance(0.5) and rng.choice(groups) is some(size) { size } else { strip.size }
      random_copy(strip, group, edit rng)
    } else {
      Step.block(try rng.choice(Dye.all.filter(dye => strip.last() != some(dye))))
    }

    starts.push(strip.size)
    strip += step.blocks_after(strip)
    if strip.size > assignment.length { return none }
  }

  Strip.of(strip)
}

fn random_copy(strip: [Dye], group: Int, edit rng: random.Rng) -> Step {
  match rng.below(5) {
    0 | 1 => :repeat(group, rng.between(1, 3))
    2 | 3 => :reverse(group)
    else => :recolor(group, strip[strip.size - 1 - rng.below(group)], random_dye(edit rng))
  }
}

fn random_dye(edit rng: random.Rng) -> Dye { Dye.all[rng.below(Dye.all.size)] }
