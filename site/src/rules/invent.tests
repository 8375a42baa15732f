import ./plan { plan }

test "every assignment of the plan can be met, in many different ways" {
  assignment = plan[each(0..plan.size)]
  strips = List.filled_by(40, seed => invent(assignment, seed))
  expect strips.all(strip => strip.size == assignment.length)
  expect strips.all(strip => shortest_recipe(strip).size == assignment.steps)
  expect Set.of(strips).size >= 30
}

test "repeats, reversals and recolorings all come up often" {
  steps =
    List.filled_by(90, seed => shortest_recipe(invent(plan[seed % 9], seed))).flat_map(it => it)
  expect steps.count(step => step is :repeat(_, _)) >= 25
  expect steps.count(step => step is :reverse(_)) >= 25
  expect steps.count(step => step is :recolor(_, _, _)) >= 25
}

test "a strip is found from any seed" (seed: u32) {
  for assignment in plan { expect meets(invent(assignment, seed), assignment) }
}
