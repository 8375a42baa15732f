import ./letters { strip }

expect Step.block(:red).blocks_after([]) == strip("R")
expect Step.repeat(2, 3).blocks_after(strip("YGR")) == strip("GR GR GR")
expect Step.reverse(3).blocks_after(strip("KYGR")) == strip("RGY")

test "recoloring brings in a new dye, or swaps two that are there" {
  expect Step.recolor(3, :gold, :blue).blocks_after(strip("YYG")) == strip("BBG")
  expect Step.recolor(3, :gold, :green).blocks_after(strip("YYG")) == strip("GGY")
}

test "a step is recognized from the blocks that it added" {
  woven = strip("KYGR")
  expect step_that_adds(woven, strip("W")) == some(:block(:white))
  expect step_that_adds(woven, strip("GRGRGR")) == some(:repeat(2, 3))
  expect step_that_adds(woven, strip("RGY")) == some(:reverse(3))
  expect step_that_adds(woven, strip("YWR")) == some(:recolor(3, :green, :white))
  expect step_that_adds(woven, strip("WB")) is none
  expect step_that_adds(woven, []) is none
}
