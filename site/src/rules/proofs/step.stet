part of step

// Two blocks of a recolored group match just when they did before, so it can still be recognized.
pub proof fn recoloring_keeps_the_shape(woven: [Dye], size: Count, from: Dye, to: Dye) {
  require size <= woven.size

  spec group = woven[woven.size - size..]
  spec added = Step.recolor(size, from, to).blocks_after(woven)
  claim every i in 0..size {
    every j in 0..size { (added[i] == added[j]) == (group[i] == group[j]) }
  }
}

pub proof fn a_step_adds_just_its_blocks(step: Step, woven: [Dye], added: [Dye]) {
  claim step.adds(woven, added)
    == (step.group_size() <= woven.size and step.blocks_after(woven) == added)
}
