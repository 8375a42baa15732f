import ./invent { invent }
import ./letters { strip }
import ./plan { plan_of_nine }

// Its recipe is three blocks, a reversal and a repeat.
const model = "YGR RGY YGRRGY"

// Gives the errors, the blocks carried, and a + or a - for each idea.
fn judged(answer: Str, shown: Str = model) -> (Int, Int, Text) {
  found = score(strip(shown), strip(answer))
  ideas = found.ideas.map(idea => if idea.is_carried { "+" } else { "-" })
  (found.errors(), found.blocks_carried(), ideas.join(""))
}

expect judged(model) == (0, 12, "+++++")
expect judged("") == (12, 0, "-----")

test "one omitted block costs one block, and only the idea that it belongs to" {
  expect judged("GR RGY YGRRGY") == (1, 11, "-++++")
  expect judged("YGR RY YGRRGY") == (1, 11, "+++-+")
  expect judged("YGR RGY YRRGY") == (1, 11, "++++-")
}

test "a forgotten repeat costs many blocks, but one idea" {
  expect judged("YGR RGY") == (6, 6, "++++-")
}

test "a forgotten reversal doesn't cost the repeat after it" {
  shown = "YGRB BRGY YGRBBRGY"
  expect judged("YGRB YGRBBRGY", shown: shown) == (4, 12, "++++-+")
  expect score(strip(shown), strip("YGRB YGRBBRGY")).marks[4..8]
    == strip("BRGY").map(dye => Mark.omitted(dye))
}

test "an answer that stops early isn't credited with the strip's last block" {
  expect judged("RWGG", shown: "RWG GWR B G") == (4, 4, "+++---")
}

test "an extra block costs no block, but spoils the idea that it interrupts" {
  expect judged("YGR RKGY YGRRGY") == (1, 12, "+++-+")
  expect judged("KYGR RGY YGRRGY") == (1, 12, "-++++")
  expect judged("YGR RGY YGRRGYK") == (1, 12, "++++-")
}

test "exchanging an idea's last two blocks doesn't spoil the next idea" {
  found = score(strip("YGR RGY KW"), strip("YGR RYG KW"))
  expect found.ideas.map(idea => idea.is_carried) == [true, true, true, false, true, true]
}

test "a block after an omission is carried, even if the strip is then made up to its length" {
  found = score(strip("YGRBKWGY"), strip("YGRBKWYR"))
  expect (found.errors(), found.blocks_carried(), found.ideas_carried()) == (2, 7, 6)
}

const repeated = "YKR YKR YKR YKR"

test "one wrong color throughout costs its blocks and its first idea, but not the structure" {
  expect judged("YBR YBR YBR YBR", shown: repeated) == (4, 8, "+-++")
  expect judged("YWRB BRWY YWRBBRWY", shown: "YGRB BRGY YGRBBRGY") == (4, 12, "+-++++")
  expect judged("WGR WBR RBW RGW", shown: "YGR YBR RBY RGY") == (4, 8, "-++++")
}

test "a stand-in spoils the first idea in which it appears, even a repeat" {
  expect judged("YKR YBR YBR YBR", shown: repeated) == (3, 9, "+++-")
}

test "a stand-in spoils every idea that lays it as a single block" {
  expect judged("YKRB KY", shown: "YGRB GY") == (2, 4, "+-++-+")
}

test "any other error spoils an idea that has a stand-in" {
  expect judged("YBR YBR YBR YB", shown: repeated) == (5, 7, "+-+-")
}

test "a color that's also right, extra or put for a second color is no stand-in" {
  expect judged("YYY YYY YYY YYY", shown: repeated) == (8, 4, "+---")
  expect judged("YRR YRR YRR YRR", shown: repeated) == (4, 8, "+-+-")
  expect judged("B YBR YBR YBR YBR", shown: repeated) == (5, 8, "--+-")
  expect judged("YBB YBB YBB YBB", shown: repeated) == (8, 4, "+---")
}

test "a new color for an old one, throughout, loses no copy of a group that has it" (seed: u32) {
  seen = invent(plan_of_nine[Int(seed) % plan_of_nine.size], seed)
  unused = Dye.all.first_where(dye => not seen.has(dye)) else return
  for forgotten in seen {
    for idea in score(seen, seen.map(dye => dye.swapped(forgotten, unused))).ideas {
      has_it = seen[idea.placed.start..idea.placed.start + idea.placed.step.size()].has(forgotten)
      is_copy = idea.placed.step.size() > 1 and seen[..idea.placed.start].has(forgotten)
      expect idea.is_carried == (not has_it or is_copy)
    }
  }
}

test "every idea is carried only by an exact copy" (seen: Strip, answer: Strip) {
  if seen.is_empty() { return }

  expect score(seen, answer).ideas.all(idea => idea.is_carried) == (answer == seen)
  expect score(seen, seen).ideas.all(idea => idea.is_carried)
}

test "any one block left out of any strip costs exactly one block and one idea" (seen: Strip) {
  for place in 0..seen.size {
    found = score(seen, seen[..place] + seen[place + 1..])
    expect found.blocks_carried() == seen.size - 1
    expect found.ideas_carried() == found.ideas.size - 1
  }
}
