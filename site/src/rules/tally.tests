import random
import ./dye { Dye }
import ./invent { invent }
import ./letters { strip }
import ./plan { plan_of_nine }
import ./sample { cloth_of, exact_pairs }

fn percent_of(model: Str, answer: Str) -> Int? {
  tally([Attempt { model: strip(model), answer: strip(answer), noticed: true }]).percent()
}

expect tally([]).percent() is none

test "a share is rounded to the nearest percent, and a half goes up" {
  expect percent_of("YGR", "Y") == 33
  expect percent_of("YGR", "YG") == 67
  expect percent_of("YGRBKWGY", "Y") == 13
}

test "a share is 100% or 0% only if every block or none was carried" {
  percents = [0, 1, 3, 4, 220, 221, 223, 224].filter_map(
    blocks_carried => Tally { blocks: 224, blocks_carried }.percent()
  )
  expect percents == [0, 1, 1, 2, 98, 99, 99, 100]
}

test "random guesses carry about 40% of the blocks, as the page says" {
  var rng = random.new(1), attempts = List<Attempt>()
  for seed in 0..20 * plan_of_nine.size {
    model = invent(plan_of_nine[seed % plan_of_nine.size], seed)
    var answer = List<Dye>()
    for _ in model { answer.push(Dye.all[rng.below(Dye.all.size)]) }
    attempts.push(Attempt { model, answer, noticed: false })
  }

  percent = tally(attempts).percent() else panic("there were strips")
  expect 35 <= percent < 45
}

test "guided strips count toward neither answer about noticing" {
  var attempts = exact_pairs()
  for place in [0, 1] { attempts[place].noticed = true }
  expect tally_by_notice(cloth_of(:paired, attempts), true).blocks == 12
  expect tally_by_notice(cloth_of(:paired, attempts), false).blocks == 44
}
