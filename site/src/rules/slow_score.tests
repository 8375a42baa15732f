// Scores answers slowly, from the README's rules, and compares that with the page's scores.
import ./compare { Mark }
import ./dye { Dye }
import ./invent { invent }
import ./letters { strip }
import ./plan { plan_of_nine }
import ./recipe { shortest_recipe }
import ./score { score }
import ./step { Step }

// Lists every way with just this many errors: pairs first, then extra blocks, then omitted ones.
fn ways_with(errors: Int, model: [Dye], answer: [Dye]) -> List<List<Mark>> {
  if errors < (model.size - answer.size).abs() { return [] }
  if model.is_empty() and answer.is_empty() {
    return if errors == 0 { [[]] } else { [] }
  }

  var ways = List<List<Mark>>()
  if (model.first(), answer.first()) is (some(wanted), some(woven)) {
    (pair, cost) = if wanted == woven {
      (Mark.kept(wanted), 0)
    } else {
      (Mark.changed(wanted, woven), 1)
    }

    ways += ways_with(errors - cost, model[1..], answer[1..]).map(rest => [pair] + rest)
  }

  if answer.first() is some(woven) {
    ways += ways_with(errors - 1, model, answer[1..]).map(rest => [Mark.extra(woven)] + rest)
  }

  if model.first() is some(wanted) {
    ways += ways_with(errors - 1, model[1..], answer).map(rest => [Mark.omitted(wanted)] + rest)
  }

  ways
}

// Deals the marks out to the ideas, whose blocks have these sizes.
fn by_idea(marks: [Mark], sizes: [Int]) -> List<List<Mark>> {
  var dealt = List.filled(sizes.size, List<Mark>()), idea = 0
  for mark in marks {
    dealt[idea].push(mark)
    is_full = dealt[idea].count(it => it is not :extra(_)) == sizes[idea]
    if is_full and idea < sizes.size - 1 { idea += 1 }
  }

  dealt
}

fn best_way(model: [Dye], answer: [Dye], sizes: [Int]) -> List<Mark> {
  if model[..min(answer.size, model.size)] == answer {
    return answer.map(dye => Mark.kept(dye)) + model[answer.size..].map(dye => Mark.omitted(dye))
  }

  var errors = 0
  loop {
    best = ways_with(errors, model, answer).min_by(
      way => (
        -way.count(mark => mark is :kept(_)),
        -by_idea(way, sizes).count(own => own.all(mark => mark is :kept(_))),
      )
    )
    if best is some(way) { return way }

    errors += 1
  }
}

fn is_stand_in(dye: Dye, marks: [Mark]) -> Bool {
  uses = marks.filter(mark => mark.woven() == some(dye))
  uses.all(mark => mark is :changed(_, _) and mark == uses[0])
}

fn are_carried(recipe: [Step], marks: [Mark]) -> List<Bool> {
  var carried = List<Bool>(), met = Set<Dye>()
  for i, own in by_idea(marks, recipe.map(Step.size)) {
    var is_carried = true
    for mark in own {
      match mark {
        :kept(_) => {}
        :changed(_, dye) if is_stand_in(dye, marks) => {
          if not met.has(dye) or recipe[i].size() == 1 { is_carried = false }
          _ = met.add(dye)
        }
        else => is_carried = false
      }
    }

    carried.push(is_carried)
  }

  carried
}

fn expect_slow_score(model: List<Dye>, answer: List<Dye>) {
  recipe = shortest_recipe(model)
  marks = best_way(model, answer, recipe.map(Step.size))
  found = score(model, answer)
  expect found.marks == marks
  expect found.ideas.map(idea => idea.is_carried) == are_carried(recipe, marks)
}

fn invented(seed: u32) -> List<Dye> { invent(plan_of_nine[Int(seed) % plan_of_nine.size], seed) }

test "an answer that skips any one step, or does it twice, is scored by the rules" (seed: u32) {
  model = invented(seed)
  var start = 0
  for step in shortest_recipe(model) {
    end = start + step.size()
    expect_slow_score(model, model[..start] + model[end..])
    if model.size + step.size() <= 18 { expect_slow_score(model, model[..end] + model[start..]) }
    start = end
  }
}

test "an answer with wrong colors from some block on is scored by the rules" (
  seed: u32,
  from: Dye,
  to: Dye,
  start: u8,
) {
  model = invented(seed)
  split = Int(start) % model.size
  answer = model[..split] + model[split..].map(dye => if dye == from { to } else { dye })
  expect_slow_score(model, answer)
}

// With so few colors, ties are common.
type Shade = Int where 0 <= it <= 2
type Shades = List<Shade> where it.size <= 8

test "any short answer to any short strip is scored by the rules" (
  first: Shade,
  rest: Shades,
  answer: Shades,
) {
  dyes = strip("YGR")
  expect_slow_score(([first] + rest).map(it => dyes[it]), answer.map(it => dyes[it]))
}
