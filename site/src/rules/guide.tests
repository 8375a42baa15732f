import ./invent { invent }
import ./letters { strip }
import ./plan { plan_of_pairs }

expect guide_to(strip("YGRBKWGY")).is_empty()

test "a guide has each copy and where it begins, and no single blocks" {
  expect guide_to(strip("YGRB YKRB BRKY BRGY")) == [
    PlacedStep { step: :recolor(4, :green, :black), start: 4 },
    PlacedStep { step: :reverse(8), start: 8 },
  ]
  expect guide_to(strip("YG YG YG R W WRG"))
    == [PlacedStep { step: :repeat(2, 2), start: 2 }, PlacedStep { step: :reverse(3), start: 8 }]
}

test "a strip can be woven from its guide and the blocks that it doesn't mark" (seed: u32) {
  assignment = plan_of_pairs[Int(seed) % 8]
  model = invent(assignment, seed)
  guide = guide_to(model)
  var woven = List<Dye>(), steps = 0
  while woven.size < model.size {
    step = guide.first_where(hint => hint.start == woven.size)?.step else :block(model[woven.size])
    woven += step.blocks_after(woven)
    steps += 1
  }

  expect woven == model and steps == assignment.steps and not guide.is_empty()
}
