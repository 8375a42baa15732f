// Adds up the scores of several strips.
import ./cloth { Attempt, Cloth }
import ./recipe { shortest_recipe }
import ./score { score }

pub type Tally {
  pub readonly strips: Int = 0,
  pub readonly blocks: Int = 0,
  pub readonly blocks_carried: Int = 0,
  pub readonly ideas: Int = 0,
  pub readonly ideas_carried: Int = 0,
}
  // Nobody is told that they carried more than there was.
  claim 0 <= @blocks_carried <= @blocks and 0 <= @ideas_carried <= @ideas

pub spec fn is_tally_of(total: Tally, attempts: [Attempt]) -> Bool {
  total.strips == attempts.size
    and total.blocks == attempts.sum(it => it.model.size)
    and total.ideas == attempts.sum(it => shortest_recipe(it.model).size)
    and total.blocks_carried == attempts.sum(it => score(it.model, it.answer).blocks_carried())
    and total.ideas_carried == attempts.sum(it => score(it.model, it.answer).ideas_carried())
}

pub fn tally(attempts: [Attempt]) -> Tally {
  claim is_tally_of(result, attempts)

  var total = Tally { strips: attempts.size }
  for attempt in attempts {
    found = attempt.score()
    total.blocks += attempt.model.size
    total.blocks_carried += found.blocks_carried()
    total.ideas += found.ideas.size
    total.ideas_carried += found.ideas_carried()
  }

  total
}

// The player isn't asked about a guided strip, so it has neither answer.
pub fn tally_by_notice(cloth: Cloth, noticed: Bool) -> Tally {
  claim is_tally_of(
    result,
    cloth.strips.filter(it => not it.is_guided).filter(it => it.noticed == noticed),
  )
  claim if cloth.kind == :nine {
    is_tally_of(result, cloth.strips.filter(it => it.noticed == noticed))
  }

  tally(cloth.strips.filter(it => not it.is_guided).filter(it => it.noticed == noticed))
}

// The share of blocks carried, as a bar shows it. It's none if there were no strips.
pub fn Tally.percent(self) -> Int? {
  claim (result is none) == (@blocks == 0)

  // It's within half a point of the true share, and a half rounds up. But 1 stands for any smaller
  // share too, and 99 for any larger one.
  claim if result is some(percent) {
    (percent == 1 or (2 * percent - 1) * @blocks <= 200 * @blocks_carried)
      and (percent == 99 or 200 * @blocks_carried < (2 * percent + 1) * @blocks)
  }

  // Rounding never hides a lost block, or the only one carried.
  claim if result is some(percent) {
    (percent == 100) == (@blocks_carried == @blocks) and (percent == 0) == (@blocks_carried == 0)
  }

  if @blocks == 0 { return none }

  nearest = (@blocks_carried * 100 + @blocks / 2) / @blocks
  if nearest == 100 and @blocks_carried < @blocks { return 99 }
  if nearest == 0 and @blocks_carried > 0 { return 1 }

  nearest
}

// A lower bar isn't far from what random guesses carry.
const least_telling_percent = 55

// Whether too little came across, in all of these bars, to tell anything by them.
pub fn is_too_little(bars: [Tally]) -> Bool {
  bars.filter_map(Tally.percent).all(percent => percent < least_telling_percent)
}
