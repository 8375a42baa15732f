part of findings

// Together, the bars have as many strips, blocks and carried blocks as these attempts.
pub spec fn add_up_to(bars: [Tally], strips: [Attempt]) -> Bool {
  bars.sum(bar => bar.strips) == strips.size
    and bars.sum(bar => bar.blocks) == strips.sum(it => it.model.size)
    and bars.sum(bar => bar.blocks_carried)
      == strips.sum(it => score(it.model, it.answer).blocks_carried())
}

pub proof fn each_chart_adds_up_to_the_cloth(cloth: Cloth) {
  spec found = Findings(cloth)
  claim add_up_to(found.by_length, cloth.strips) by {
    bars_add_up(found.by_length, cloth.strips, lengths, it => it.model.size)
    filter_all(cloth.strips, it => lengths.has(it.model.size))
  }

  claim add_up_to(found.by_steps, cloth.strips) by {
    bars_add_up(found.by_steps, cloth.strips, step_counts, it => shortest_recipe(it.model).size)
    filter_all(cloth.strips, it => step_counts.has(shortest_recipe(it.model).size))
  }
}

// The chart of noticing has the plain strips, which in a cloth of nine is all of them.
pub proof fn the_chart_of_noticing_adds_up(cloth: Cloth, yes: Tally, no: Tally) {
  require yes == tally_by_notice(cloth, true) and no == tally_by_notice(cloth, false)

  spec plain = cloth.strips.filter(it => not it.is_guided)
  claim add_up_to([yes, no], plain)
  claim if cloth.kind == :nine { add_up_to([yes, no], cloth.strips) }

  both_answers_add_up(yes, no, plain)
}

pub proof fn nothing_dropped_means_every_block_carried(cloth: Cloth) {
  spec total = tally(cloth.strips)
  claim (Findings(cloth).burden() == :nothing_dropped) == (total.blocks_carried == total.blocks)

  each_chart_adds_up_to_the_cloth(cloth)
  full_bars_make_a_full_total(Findings(cloth).by_steps)
}

spec fn is_half_lost(attempt: Attempt) -> Bool {
  2 * score(attempt.model, attempt.answer).blocks_carried() <= attempt.model.size
}

// Nobody who lost half of every strip is told what did or didn't weigh on them.
pub proof fn half_of_each_strip_is_too_little(cloth: Cloth) {
  require not cloth.strips.is_empty() and cloth.strips.all(is_half_lost)

  spec found = Findings(cloth)
  claim found.burden() == :too_little

  prove every i, bar in found.by_length { 2 * bar.blocks_carried <= bar.blocks } by {
    halves_add_up(cloth.strips.filter(it => it.model.size == lengths[i]))
  }

  prove every i, bar in found.by_steps { 2 * bar.blocks_carried <= bar.blocks } by {
    halves_add_up(cloth.strips.filter(it => shortest_recipe(it.model).size == step_counts[i]))
  }

  halves_add_up(cloth.strips)
  prove cloth.strips.sum(it => it.model.size) > 0 by { prove cloth.strips[0].model.size >= 8 }
  each_chart_adds_up_to_the_cloth(cloth)
  half_bars_are_too_little(found)
}

proof fn half_bars_are_too_little(found: Findings) {
  require every bar in found.by_length { 2 * bar.blocks_carried <= bar.blocks }
  require every bar in found.by_steps { 2 * bar.blocks_carried <= bar.blocks }
  require found.by_steps.sum(bar => bar.blocks_carried) < found.by_steps.sum(bar => bar.blocks)
  claim found.burden() == :too_little

  prove every bar in found.by_length + found.by_steps {
    if bar.percent() is some(percent) { percent <= 50 }
  }
}

proof fn halves_add_up(strips: [Attempt]) {
  require strips.all(is_half_lost)
  claim 2 * strips.sum(it => score(it.model, it.answer).blocks_carried())
    <= strips.sum(it => it.model.size)
}

proof fn full_bars_make_a_full_total(bars: [Tally]) {
  spec carried = bars.sum(bar => bar.blocks_carried)
  claim carried <= bars.sum(bar => bar.blocks)
  claim bars.all(it => it.blocks_carried == it.blocks) == (carried == bars.sum(bar => bar.blocks))

  if bars.size > 0 { full_bars_make_a_full_total(bars[1..]) }
}

proof fn both_answers_add_up(yes: Tally, no: Tally, strips: [Attempt]) {
  require is_tally_of(yes, strips.filter(it => it.noticed))
  require is_tally_of(no, strips.filter(it => not it.noticed))
  claim add_up_to([yes, no], strips)
}

spec fn labeled(strips: [Attempt], label: fn(Attempt) -> Int, value: Int) -> [Attempt] {
  strips.filter(it => label(it) == value)
}

proof fn bars_add_up(bars: [Tally], strips: [Attempt], labels: [Int], label: fn(Attempt) -> Int) {
  require bars.size == labels.size
  require every j in 0..labels.size {
    every i in 0..j { labels[i] != labels[j] }
  }

  require every i, bar in bars { is_tally_of(bar, labeled(strips, label, labels[i])) }

  claim add_up_to(bars, strips.filter(it => labels.has(label(it))))

  if bars.size > 0 {
    bars_add_up(bars[1..], strips, labels[1..], label)
    first = labeled(strips, label, labels[0])
    rest = strips.filter(it => labels[1..].has(label(it)))
    one_more_bar(bars, first, rest, strips.filter(it => labels.has(label(it))))
  }
}

proof fn one_more_bar(bars: [Tally], first: [Attempt], rest: [Attempt], strips: [Attempt]) {
  require bars.size > 0 and is_tally_of(bars[0], first) and add_up_to(bars[1..], rest)
  require is_permutation(first + rest, strips)
  claim add_up_to(bars, strips)

  permutation_sum(first + rest, strips, it => it.model.size)
  permutation_sum(first + rest, strips, it => score(it.model, it.answer).blocks_carried())
}
