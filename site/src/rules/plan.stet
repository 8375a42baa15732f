// The nine strips of a cloth. Each length meets each number of steps, so that the effect of one can
// be told from the effect of the other.

pub data Assignment { length: Int, steps: Int }

pub const lengths: List<Int> = [8, 12, 16]
pub const step_counts: List<Int> = [4, 6, 8]

// The steps rise, while the lengths come in a different order each time.
pub const plan: List<Assignment> = [
  Assignment { length: 8, steps: 4 },
  Assignment { length: 16, steps: 4 },
  Assignment { length: 12, steps: 4 },
  Assignment { length: 12, steps: 6 },
  Assignment { length: 8, steps: 6 },
  Assignment { length: 16, steps: 6 },
  Assignment { length: 16, steps: 8 },
  Assignment { length: 12, steps: 8 },
  Assignment { length: 8, steps: 8 },
]

claim every length in lengths {
  every steps in step_counts {
    plan.count(it => it.length == length and it.steps == steps) == 1
  }
}

claim every i in 1..plan.size { plan[i - 1].steps <= plan[i].steps }

// Length has no say in this.
pub table difficulty(steps: Int) -> Str {
  0..=4 => "Easy"
  5..=6 => "Harder"
  else  => "Hardest"
}
