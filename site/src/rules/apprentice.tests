import ./letters { strip }

fn try_to_lay_red(edit apprentice: Apprentice) {
  var loom = copy apprentice.loom
  loom.weave(:block(:red))
  apprentice.set_loom(loom)
}

test "only what's woven between sitting down and handing in is the answer" {
  var apprentice = Apprentice()
  apprentice.study(strip("RGGR"), false)
  try_to_lay_red(edit apprentice)
  apprentice.cross()
  try_to_lay_red(edit apprentice)
  expect apprentice.hand_in(true) is none

  apprentice.sit_down()
  try_to_lay_red(edit apprentice)
  expect apprentice.stage == :weaving(4)
  expect apprentice.hand_in(true) == Attempt { model: strip("RGGR"), answer: [:red], noticed: true }

  apprentice.sit_down()
  try_to_lay_red(edit apprentice)
  expect apprentice.loom.blocks == [:red] and apprentice.hand_in(true) is none
}

test "a strip is handed in as guided just if it was studied with a guide, whatever came before it" {
  var apprentice = Apprentice()
  model = strip("RGGR")
  for is_guided in [false, true, true, false] {
    apprentice.study(model, is_guided)
    expect apprentice.stage == :studying(model, if is_guided { guide_to(model) } else { none })
    apprentice.cross()
    apprentice.sit_down()
    expect apprentice.hand_in(false)?.is_guided == some(is_guided)
  }
}
