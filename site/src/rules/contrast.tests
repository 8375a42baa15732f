import ./sample { cloth_of, exact_pairs, pairs_carrying }

fn worth_of(guided: Int, plain: Int) -> Worth {
  found = Contrast(pairs_of(cloth_of(:paired, pairs_carrying(guided, plain))))
  expect (found.guided.blocks_carried, found.plain.blocks_carried) == (guided, plain)
  found.worth()
}

test worth_of {
  56, 47 => :more_guided(9)
  47, 56 => :more_plain(9)
  56, 48 => :unclear
  48, 56 => :unclear
  56, 56 => :too_easy
  56, 53 => :too_easy
  53, 53 => :too_easy
  52, 56 => :unclear
  30, 22 => :too_little
  30, 21 => :more_guided(9)
  31, 30 => :unclear
  30, 31 => :unclear
  0, 0   => :too_little
}

test "a pair goes to the strip that carried more blocks, whichever came first" {
  var attempts = exact_pairs()

  // The guide wins the first two pairs and loses the third. An extra block costs only an idea.
  for place in [0, 3, 4] { _ = attempts[place].answer.pop() }
  attempts[7].answer.push(:red)
  found = Contrast(pairs_of(cloth_of(:paired, attempts)))
  expect (found.guided_ahead, found.plain_ahead, found.level) == (2, 1, 1)
  expect (found.guided.blocks_carried, found.guided.ideas_carried) == (55, 26)
  expect (found.plain.blocks_carried, found.plain.ideas_carried) == (54, 26)
}
