// What a finished cloth of nine says about its weaver's memory.
import ./cloth { Attempt, Cloth }
import ./plan { lengths, step_counts }
import ./recipe { shortest_recipe }
import ./score { score }
import ./tally { Tally, is_tally_of, is_too_little, tally, tally_by_notice }

part proofs/findings

// Each length is tallied over every number of steps, and each number of steps over every length.
pub data Findings { by_length: List<Tally>, by_steps: List<Tally> }

pub fn Findings.new(cloth: Cloth) -> Findings {
  claim result.by_length.size == lengths.size and result.by_steps.size == step_counts.size
  claim every i, length in lengths {
    is_tally_of(result.by_length[i], cloth.strips.filter(it => it.model.size == length))
  }

  claim every i, steps in step_counts {
    is_tally_of(
      result.by_steps[i],
      cloth.strips.filter(it => shortest_recipe(it.model).size == steps),
    )
  }

  Findings {
    by_length: lengths.map(length => tally_where(cloth, it => it.model.size == length)),
    by_steps: step_counts.map(
      steps => tally_where(cloth, it => shortest_recipe(it.model).size == steps)
    ),
  }
}

fn tally_where(cloth: Cloth, is_counted: fn(Attempt) -> Bool) -> Tally {
  tally(cloth.strips.filter(is_counted))
}

// What made strips harder to carry.
pub type Burden = nothing_dropped | too_little | neither | steps | length | both

// A smaller fall, in percentage points, can come from a single block.
const least_fall = 5

// How many points a chart's last bar is below its first.
spec fn drop(bars: [Tally]) -> Int? { (try bars.first()?.percent()) - (try bars.last()?.percent()) }

pub fn Findings.burden(self) -> Burden {
  spec are_all_low = every bar in @by_length + @by_steps {
    if bar.percent() is some(percent) { percent < 55 }
  }

  claim if result != :nothing_dropped { (result == :too_little) == are_all_low }
  claim if result is not :nothing_dropped | :too_little
      and (drop(@by_length), drop(@by_steps)) is (some(length), some(steps)) {
    (result == :neither) == (length < 5 and steps < 5)
      and (result == :both)
        == (length >= 5 and steps >= 5 and length < 2 * steps and steps < 2 * length)
      and (if result == :steps { steps > length })
      and (if result == :length { length > steps })
  }

  if @by_steps.all(it => it.blocks_carried == it.blocks) { return :nothing_dropped }
  if is_too_little(@by_length + @by_steps) { return :too_little }

  (length_cost, steps_cost) = (fall(@by_length), fall(@by_steps))
  (smaller, larger) = (min(length_cost, steps_cost), max(length_cost, steps_cost))
  if larger < least_fall { return :neither }
  if smaller >= least_fall and larger < 2 * smaller { return :both }

  if steps_cost > length_cost { :steps } else { :length }
}

// How many percentage points were lost from the first tally to the last.
fn fall(tallies: [Tally]) -> Int {
  claim if drop(tallies) is some(points) { result == points }

  percents = tallies.filter_map(Tally.percent)
  (percents.first() else 0) - (percents.last() else 0)
}
