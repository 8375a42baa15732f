// Adds up the scores of several strips.
import ./cloth { Attempt }

pub data Tally {
  strips: Int = 0,
  blocks: Int = 0,
  blocks_carried: Int = 0,
  ideas: Int = 0,
  ideas_carried: Int = 0,
}

pub fn tally(attempts: [Attempt]) -> Tally {
  var total = Tally { strips: attempts.size }
  for attempt in attempts {
    score = attempt.score()
    total.blocks += attempt.model.size
    total.blocks_carried += score.blocks_carried()
    total.ideas += score.ideas.size
    total.ideas_carried += score.ideas_carried()
  }

  total
}

// The share of blocks carried, to the nearest percent. It's none if there were no strips.
pub fn Tally.percent(self) -> Int? {
  if @blocks == 0 { none } else { (@blocks_carried * 100 + @blocks / 2) / @blocks }
}
