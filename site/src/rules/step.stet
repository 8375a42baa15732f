// The four ways to add to a strip. The page invents strips with them, and the loom's buttons make
// the same ones.
import ./dye { Dye, max_blocks }

part proofs/step

pub type Count = Int where 1 <= it <= max_blocks

// A group is always the last so many blocks woven, and a step adds a copy of it.
pub type Step =
  | block(Dye)
  | repeat(group: Count, times: Count)
  | reverse(group: Count)
  | recolor(group: Count, from: Dye, to: Dye)

// How many blocks have to be woven already.
pub fn Step.group_size(self) -> Int {
  claim if self is :block(_) { result == 0 }
  claim if self is :repeat(_, times) { result * times == @size() }
  claim if self is :reverse(_) | :recolor(_, _, _) { result == @size() }

  match self {
    :block(_) => 0
    :repeat(group, _) | :reverse(group) | :recolor(group, _, _) => group
  }
}

// How many blocks the step adds.
pub fn Step.size(self) -> Int {
  match self {
    :block(_) => 1
    :repeat(group, times) => group * times
    :reverse(group) | :recolor(group, _, _) => group
  }
}

// The blocks that this step adds to those already woven.
pub fn Step.blocks_after(self, woven: [Dye]) -> List<Dye> {
  require @group_size() <= woven.size
  claim result.size == @size()
  claim if self is :block(dye) { result == [dye] }

  // Each block of a repeat is the same as the one that's a group's length before it.
  claim if self is :repeat(size, times) {
    result.size == size * times
      and every i, dye in result { dye == (woven + result)[woven.size + i - size] }
  }

  // A reversal is a mirror, held at the end of the strip.
  claim if self is :reverse(size) {
    result.size == size and every i, dye in result { dye == woven[woven.size - 1 - i] }
  }

  claim if self is :recolor(size, from, to) {
    result.size == size
      and every i, dye in result { is_exchanged(woven[woven.size - size + i], dye, from, to) }
  }

  group = woven[woven.size - @group_size()..]
  match self {
    :block(dye) => [dye]
    :repeat(size, _) => List.filled_by(@size(), i => group[i % size])
    :reverse(_) => group.reversed()
    // Swapping, unlike replacing, can't merge two dyes, so the group keeps its shape.
    :recolor(_, from, to) => group.map(dye => dye.swapped(from, to))
  }
}

// Each of the two dyes has become the other, and any third dye is as it was.
spec fn is_exchanged(was: Dye, now: Dye, one: Dye, other: Dye) -> Bool {
  (was == one and now == other)
    or (was == other and now == one)
    or (was != one and was != other and now == was)
}

pub fn Step.adds(self, woven: [Dye], added: [Dye]) -> Bool {
  @group_size() <= woven.size and @size() == added.size and @blocks_after(woven) == added
}

// Finds a single step that adds these blocks, if there is one.
pub fn step_that_adds(woven: [Dye], added: [Dye]) -> Step? {
  require added.size <= max_blocks
  claim if result is some(step) { step.adds(woven, added) }
  claim if result is none {
    every step: Step { not step.adds(woven, added) }
  }

  size = try Count.of(added.size)
  if size == 1 { return :block(added[0]) }

  if repeat_that_adds(woven, added) is some(repeat) { return repeat }
  if Step.reverse(size).adds(woven, added) { return :reverse(size) }

  recolor_that_adds(woven, added, size)
}

fn repeat_that_adds(woven: [Dye], added: [Dye]) -> Step? {
  require added.size <= max_blocks
  claim if result is some(step) { step.adds(woven, added) }
  claim if result is none {
    every group: Count {
      every times: Count { not Step.repeat(group, times).adds(woven, added) }
    }
  }

  for size in 1..added.size + 1 {
    invariant every group: Count {
      every times: Count {
        group >= size or not Step.repeat(group, times).adds(woven, added)
      }
    }

    repeat = Step.repeat(size, added.size / size)
    if repeat.adds(woven, added) { return repeat }
  }

  none
}

fn recolor_that_adds(woven: [Dye], added: [Dye], group: Count) -> Step? {
  claim if result is some(step) { step.adds(woven, added) }
  claim if result is none {
    every from: Dye {
      every to: Dye { not Step.recolor(group, from, to).adds(woven, added) }
    }
  }

  for from in Dye.all {
    for to in Dye.all {
      recolor = Step.recolor(group, from, to)
      if recolor.adds(woven, added) { return recolor }
    }
  }

  none
}
