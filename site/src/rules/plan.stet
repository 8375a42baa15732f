// The strips that each kind of cloth asks for.
import json { Json }
import ./dye { Strip }

// `unlike` is a strip that this one mustn't be, in any colors. The cloth fills it in.
pub data Assignment { length: Int, steps: Int, is_guided: Bool = false, unlike: Strip? = none }

pub table Kind | plan: [Assignment] {
  nine         | plan_of_nine
  paired       | plan_of_pairs
}

// This isn't a column, so that new words aren't taken for a change to what's saved.
pub table Kind.label(self) -> Str {
  :nine   => "Cloth of nine"
  :paired => "Paired cloth"
}

pub Kind is Json

pub const lengths: List<Int> = [8, 12, 16]
pub const step_counts: List<Int> = [4, 6, 8]

// Each length meets each number of steps, so that the effect of one can be told from the effect of
// the other. The steps rise, while the lengths come in a different order each time.
pub const plan_of_nine: List<Assignment> = [
  Assignment { length: 8, steps: 4 },
  Assignment { length: 16, steps: 4 },
  Assignment { length: 12, steps: 4 },
  Assignment { length: 12, steps: 6 },
  Assignment { length: 8, steps: 6 },
  Assignment { length: 16, steps: 6 },
  Assignment { length: 16, steps: 8 },
  Assignment { length: 12, steps: 8 },
  Assignment { length: 8, steps: 8 },
]

claim every length in lengths {
  every steps in step_counts {
    plan_of_nine.count(it => it.length == length and it.steps == steps) == 1
  }
}

claim every i in 1..plan_of_nine.size { plan_of_nine[i - 1].steps <= plan_of_nine[i].steps }
claim every assignment in plan_of_nine { not assignment.is_guided }

pub const plan_of_pairs: List<Assignment> = [
  Assignment { length: 12, steps: 6 },
  Assignment { length: 12, steps: 6, is_guided: true },
  Assignment { length: 16, steps: 6, is_guided: true },
  Assignment { length: 16, steps: 6 },
  Assignment { length: 12, steps: 8, is_guided: true },
  Assignment { length: 12, steps: 8 },
  Assignment { length: 16, steps: 8 },
  Assignment { length: 16, steps: 8, is_guided: true },
]

// The two strips of a pair differ only in the guide.
claim every pair in 0..4 {
  plan_of_pairs[2 * pair + 1]
    == Assignment { ..plan_of_pairs[2 * pair], is_guided: not plan_of_pairs[2 * pair].is_guided }
}

// Practice favors neither side: their places in the cloth add up to the same.
claim range_list(0, plan_of_pairs.size).sum(i => if plan_of_pairs[i].is_guided { i } else { -i })
  == 0

// Length has no say in this.
pub table difficulty(steps: Int) -> Str {
  0..=4 => "Easy"
  5..=6 => "Harder"
  else  => "Hardest"
}
