import ./cloth { Pace }
import ./letters { strip }
import ./sample { loom_of, sample_cloth, saved_unfinished }

fn uncovered(pace: Pace) -> Unfinished {
  var kept: Unfinished? = none
  expect uncover(edit kept, Cloth(pace), 1)
  kept else panic("it was just uncovered")
}

test "a place gets one strip, and the next place another" {
  var kept: Unfinished? = uncovered(:steady)
  expect not uncover(edit kept, Cloth(:steady), 2) and kept == uncovered(:steady)
  expect uncover(edit kept, sample_cloth(:nine, 1), 2) and kept?.model.size == some(16)
}

test "picking a strip up again and again runs its clock out, if it has one" {
  var timed = uncovered(:quick), untimed = uncovered(:unhurried)
  for seconds in 0..5 {
    expect timed.progress == :studying(seconds)
    timed.pick_up()
    untimed.pick_up()
  }

  expect timed.progress == :crossing and untimed.progress == :studying(1)
}

test "a tab that's behind can't give time back, empty the loom or weave over it" {
  var kept = uncovered(:steady)
  kept.study_until(4)
  kept.study_until(2)
  expect kept.progress == :studying(4)
  kept.sit_down()
  kept.set_loom(loom_of(8, "YG"), Loom(8))
  kept.study_until(5)
  kept.cross()
  kept.sit_down()
  kept.set_loom(loom_of(8, "R"), Loom(8))
  expect kept.progress == :weaving(loom_of(8, "YG"))
}

test "a saved strip is read only if it fits its cloth's next place, and its loom fits it" {
  (sewn, model, progress, is_read) = each<(Int, Str, Progress, Bool)>(
    (3, "GYRB BRYG GYRB", :weaving(loom_of(12, "GYRB BRYG GYRB GY")), true),
    (3, "GYRB BRYG GYRB", :weaving(loom_of(13, "GYRB BRYG GYRB GYR")), false),
    (3, "GYRB BRYG GYRB", :weaving(loom_of(8, "G")), false),
    (3, "GYRB BRYG GYRB", :studying(9), true),
    (3, "GYRB BRYG GYRB", :studying(10), false),
    (3, "GYRB BRYG GYRB", :studying(-1), false),
    (3, "WB YRK KRY", :crossing, false),
    (3, "YKR YKR YKR YKR", :crossing, false),
    (9, "YGGY YGGY", :crossing, false),
  )
  text = saved_unfinished(sample_cloth(:nine, sewn), model, progress)
  expect json.try_decode<Unfinished>(text)?.model
    == (if is_read { some(strip(model)) } else { none })
}
