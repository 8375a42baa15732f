part of contrast

// Nobody is told that the guide helped, or that it hindered, unless some pair shows it.
pub proof fn a_difference_shows_in_some_pair(pairs: [Pair]) {
  spec found = Contrast(pairs)
  claim if found.worth() is :more_guided(_) { found.guided_ahead > 0 }
  claim if found.worth() is :more_plain(_) { found.plain_ahead > 0 }
  claim found.guided_ahead + found.plain_ahead + found.level == pairs.size

  leads_add_up(pairs)
}

proof fn leads_add_up(pairs: [Pair]) {
  spec guided =
    pairs.map(pair => pair.guided).sum(it => score(it.model, it.answer).blocks_carried())
  spec plain = pairs.map(pair => pair.plain).sum(it => score(it.model, it.answer).blocks_carried())
  spec ahead = pairs.count(pair => carried(pair.guided) > carried(pair.plain))
  spec behind = pairs.count(pair => carried(pair.guided) < carried(pair.plain))
  claim (ahead > 0 or guided <= plain) and (behind > 0 or plain <= guided)
  claim ahead + behind + pairs.count(pair => carried(pair.guided) == carried(pair.plain))
    == pairs.size

  if pairs.size > 0 { leads_add_up(pairs[1..]) }
}
