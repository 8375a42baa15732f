import json
import ./invent { invent }
import ./letters { strip }
import ./plan { plan_of_nine }
import ./sample { exact_pairs }

fn attempt_at(index: Int) -> Attempt {
  Attempt { model: invent(plan_of_nine[index], 1), answer: [], noticed: false }
}

test "a cloth takes the plan's nine strips in order, and each only once" {
  var cloth = Cloth(:steady)
  for index in 0..9 {
    expect cloth.sew(attempt_at(index))
    expect not cloth.sew(attempt_at(index))
  }

  expect cloth.next_assignment() is none
}

test "the pace is fixed once a strip is sewn" {
  var cloth = Cloth(:steady)
  cloth.set_pace(:quick)
  expect cloth.sew(attempt_at(0))
  cloth.set_pace(:unhurried)
  expect cloth.pace == :quick
}

test "a paired cloth asks for four pairs, and takes each strip only with the guide that it planned" {
  var cloth = Cloth(:steady, kind: :paired), asked = List<Text>()
  for attempt in exact_pairs() {
    next = cloth.next_assignment() else panic("the cloth isn't finished")
    asked.push("{next.length}/{next.steps}{if next.is_guided { " guided" } else { "" }}")
    expect not cloth.sew(Attempt { ..attempt, is_guided: not attempt.is_guided })
    expect cloth.sew(attempt)
  }

  expect asked.join(", ")
    == "12/6, 12/6 guided, 16/6 guided, 16/6, 12/8 guided, 12/8, 16/8, 16/8 guided"
  expect cloth.is_finished()
}

test "the kind is fixed once a strip is sewn" {
  var cloth = Cloth(:quick)
  cloth.set_kind(:paired)
  expect cloth.sew(exact_pairs()[0])
  cloth.set_kind(:nine)
  expect cloth.kind == :paired and cloth.pace == :quick
}

test "a pair's second strip is neither sewn on nor read if it's the first, in any colors" {
  (letters, is_new) =
    each(("GYRB BRYG GYRB", false), ("KWYR RYWK KWYR", false), ("GYRB GYRB BRYG", true))
  first = Attempt { model: strip("GYRB BRYG GYRB"), answer: [], noticed: false }
  second = Attempt { ..first, model: strip(letters), is_guided: true }
  var cloth = Cloth(:steady, kind: :paired)
  expect cloth.sew(first)
  expect cloth.sew(second) == is_new

  saved = `{"pace":"steady","kind":"paired","strips":` + json.encode([first, second]) + "}"
  expect (json.try_decode<Cloth>(saved) is not none) == is_new
}

test "a paired cloth can be invented from any seed, even if every strip gets the same one" (
  seed: u32,
) {
  var cloth = Cloth(:steady, kind: :paired)
  while cloth.next_assignment() is some(next) {
    model = invent(next, seed)
    expect cloth.sew(Attempt { model, answer: [], noticed: false, is_guided: next.is_guided })
  }
}
