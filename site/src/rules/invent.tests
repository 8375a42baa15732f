import ./plan { plan_of_nine, plan_of_pairs }

test "every assignment of the plan can be met, in many different ways" {
  assignment = plan_of_nine[each(0..plan_of_nine.size)]
  strips = List.filled_by(40, seed => invent(assignment, seed))
  expect strips.all(strip => strip.size == assignment.length)
  expect strips.all(strip => shortest_recipe(strip).size == assignment.steps)
  expect Set.of(strips).size >= 30
}

test "whatever a pair's first strip was, there are many other patterns for its second" {
  assignment = plan_of_pairs[each(0, 2, 4, 6)]
  var patterns = List<Strip>()
  for seed in 0..40 {
    found = invent(assignment, seed)
    if not patterns.any(it => is_same_pattern(it, found)) { patterns.push(found) }
  }

  expect patterns.size >= 10
}

test "repeats, reversals and recolorings all come up often" {
  steps = List
    .filled_by(90, seed => shortest_recipe(invent(plan_of_nine[seed % 9], seed)))
    .flat_map(it => it)
  expect steps.count(step => step is :repeat(_, _)) >= 25
  expect steps.count(step => step is :reverse(_)) >= 25
  expect steps.count(step => step is :recolor(_, _, _)) >= 25
}

test "a strip is found from any seed" (seed: u32) {
  for assignment in plan_of_nine { expect meets(invent(assignment, seed), assignment) }
}
