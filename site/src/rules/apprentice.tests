import ./letters { strip }

fn try_to_lay_red(edit apprentice: Apprentice) {
  var loom = copy apprentice.loom
  loom.weave(:block(:red))
  apprentice.set_loom(loom)
}

test "only what's woven between sitting down and handing in is the answer" {
  var apprentice = Apprentice()
  apprentice.study(strip("RGGR"))
  try_to_lay_red(edit apprentice)
  apprentice.cross()
  try_to_lay_red(edit apprentice)
  expect apprentice.hand_in(true) is none

  apprentice.sit_down()
  try_to_lay_red(edit apprentice)
  expect apprentice.stage == :weaving(4)
  expect apprentice.hand_in(true) == Attempt { model: strip("RGGR"), answer: [:red], noticed: true }

  apprentice.sit_down()
  try_to_lay_red(edit apprentice)
  expect apprentice.loom.blocks == [:red] and apprentice.hand_in(true) is none
}
