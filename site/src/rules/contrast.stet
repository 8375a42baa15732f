// What paired cloths say that seeing the structure is worth.
import ./chest { Chest }
import ./cloth { Attempt, Cloth }
import ./dye { is_same_pattern }
import ./recipe { shortest_recipe }
import ./score { score }
import ./tally { Tally, is_tally_of, is_too_little, tally }

part proofs/contrast

pub data Pair { guided: Attempt, plain: Attempt }

pub fn pairs_of(cloth: Cloth) -> List<Pair> {
  require cloth.has_all_pairs()

  // Each strip is on its own side, once.
  claim result.size == 4
  claim result.map(pair => pair.guided) == cloth.strips.filter(it => it.is_guided)
  claim result.map(pair => pair.plain) == cloth.strips.filter(it => not it.is_guided)

  // Neither side gets an easier strip, or one that its partner's review has explained.
  claim every pair in result {
    pair.guided.model.size == pair.plain.model.size
      and shortest_recipe(pair.guided.model).size == shortest_recipe(pair.plain.model).size
      and not is_same_pattern(pair.guided.model, pair.plain.model)
  }

  List.filled_by(cloth.strips.size / 2, i => pair_up(cloth.strips[2 * i], cloth.strips[2 * i + 1]))
}

fn pair_up(first: Attempt, second: Attempt) -> Pair {
  if first.is_guided {
    Pair { guided: first, plain: second }
  } else {
    Pair { guided: second, plain: first }
  }
}

// The last three count pairs, by which strip carried more blocks.
pub data Contrast { guided: Tally, plain: Tally, guided_ahead: Int, plain_ahead: Int, level: Int }

spec fn carried(attempt: Attempt) -> Int { score(attempt.model, attempt.answer).blocks_carried() }

pub spec fn is_contrast_of(found: Contrast, pairs: [Pair]) -> Bool {
  is_tally_of(found.guided, pairs.map(pair => pair.guided))
    and is_tally_of(found.plain, pairs.map(pair => pair.plain))
    and found.guided_ahead == pairs.count(pair => carried(pair.guided) > carried(pair.plain))
    and found.plain_ahead == pairs.count(pair => carried(pair.guided) < carried(pair.plain))
    and found.level == pairs.count(pair => carried(pair.guided) == carried(pair.plain))
}

pub fn Contrast.new(pairs: [Pair]) -> Contrast {
  claim is_contrast_of(result, pairs)

  leads =
    pairs.map(pair => pair.guided.score().blocks_carried() - pair.plain.score().blocks_carried())
  Contrast {
    guided: tally(pairs.map(pair => pair.guided)),
    plain: tally(pairs.map(pair => pair.plain)),
    guided_ahead: leads.count(lead => lead > 0),
    plain_ahead: leads.count(lead => lead < 0),
    level: leads.count(lead => lead == 0),
  }
}

// Several paired cloths, taken together.
pub data Pool { cloths: Int, contrast: Contrast }

// All the finished paired cloths at this one's pace, whether or not the newest is shelved yet. It's
// none if this one is alone, or if another tab has since pushed it off the shelf.
pub fn pool_with(cloth: Cloth, chest: Chest) -> Pool? {
  spec peers = ([chest.cloth] + chest.finished).filter(
    it => it.kind == :paired and it.strips.size == 8 and it.pace == cloth.pace
  )
  claim (result is not none) == (peers.size >= 2 and peers.has(cloth))
  claim if result is some(pool) {
    pool.cloths == peers.size and is_contrast_of(pool.contrast, peers.flat_map(pairs_of))
  }

  cloths =
    ([chest.cloth] + chest.finished).filter(it => it.has_all_pairs() and it.pace == cloth.pace)
  if cloths.size < 2 or not cloths.has(cloth) { return none }

  Pool { cloths: cloths.size, contrast: Contrast(cloths.flat_map(pairs_of)) }
}

// What the guide was worth. A difference is in blocks.
pub type Worth = more_guided(Int) | more_plain(Int) | too_little | too_easy | unclear

const least_clear_lead = 9
const least_easy_percent = 95

pub fn Contrast.worth(self) -> Worth {
  spec gain = @guided.blocks_carried - @plain.blocks_carried
  claim if gain >= 9 { result is :more_guided(blocks) and blocks == gain }
  claim if gain <= -9 { result is :more_plain(blocks) and blocks == -gain }
  claim if -9 < gain < 9 { result is :too_little | :too_easy | :unclear }
  claim if -9 < gain < 9 and (@guided.percent(), @plain.percent()) is (some(guided), some(plain)) {
    (result == :too_little) == (guided < 55 and plain < 55)
      and (result == :too_easy) == (guided >= 95 and plain >= 95)
  }

  lead = @guided.blocks_carried - @plain.blocks_carried
  if lead >= least_clear_lead { return :more_guided(lead) }
  if -lead >= least_clear_lead { return :more_plain(-lead) }

  if is_too_little([@guided, @plain]) { return :too_little }

  percents = [@guided, @plain].filter_map(Tally.percent)
  if percents.all(percent => percent >= least_easy_percent) { return :too_easy }

  :unclear
}
