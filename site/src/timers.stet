// The clock that runs while a strip is studied, and the time that the walk takes.
import ./game

const crossing_time = 3s

pub live seconds_left = game.cloth.pace.seconds.map(seconds => seconds - game.seconds_studied)

// A double click on Uncover mustn't send the player off before they've seen anything.
pub live can_cross = game.seconds_studied >= 1

task time_the_study {
  run while game.stage is :studying(_, _)

  while @seconds_left is not none or not @can_cross {
    // This is read before the wait, so that two tabs don't both count the same second.
    seconds = game.seconds_studied + 1
    await sleep(1s)
    if Window.is_visible() { game.study_until(seconds) }
  }
}

task walk_across {
  run while game.stage is :crossing(_)

  await sleep(crossing_time)
  game.sit_down()
}
