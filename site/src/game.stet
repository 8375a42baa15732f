// Where the player is, and the cloth so far.
import ./bench
import ./rules/cloth { Cloth, Pace }
import ./rules/dye { Strip }
import ./rules/invent { invent }

const crossing_time = 3s

pub type Stage = ready | studying(model: Strip) | crossing(model: Strip) | weaving(model: Strip)

pub var stage = Stage.ready
pub var cloth = Cloth(:steady)
var seconds_studied = 0

pub live seconds_left = @cloth.pace.seconds.map(seconds => seconds - @seconds_studied)

// A double click on Uncover mustn't send the player off before they've seen anything.
pub live can_cross = @seconds_studied >= 1

pub fn set_pace(pace: Pace) { @cloth.set_pace(pace) }

// The model is invented only now, so that no reload can give a second look at it.
pub fn uncover() {
  assignment = @cloth.next_assignment() else return
  bench.set_up(assignment.length)
  @seconds_studied = 0
  @stage = :studying(invent(assignment, Random.below(1_000_000_000)))
}

pub fn cross() {
  if @stage is :studying(model) { @stage = :crossing(model) }
}

task time_the_study {
  run while @stage is :studying(_)

  while @seconds_left != some(0) {
    await sleep(1s)
    if Window.is_visible() { @seconds_studied += 1 }
  }

  cross()
}

task walk_across {
  run while @stage is :crossing(_)

  await sleep(crossing_time)
  if @stage is :crossing(model) { @stage = :weaving(model) }
}
