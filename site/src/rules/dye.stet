import json { Json }

part proofs/dye

// A block is known by its dye alone.
pub table Dye | label: Str {
  gold        | "Gold"
  green       | "Green"
  red         | "Red"
  blue        | "Blue"
  black       | "Black"
  white       | "White"
}

pub Dye is Json

// The longest loom holds this many blocks.
pub const max_blocks = 18

pub type Strip = List<Dye> where it.size <= max_blocks

pub fn Dye.swapped(self, one: Dye, other: Dye) -> Dye {
  if self == one { other } else if self == other { one } else { self }
}

// Whether one strip is the other, perhaps with its colors changed one for one.
pub fn is_same_pattern(one: [Dye], other: [Dye]) -> Bool {
  claim result
    == (one.size == other.size and every i in 0..one.size {
      every j in 0..i { (one[i] == one[j]) == (other[i] == other[j]) }
    })

  if one.size != other.size { return false }

  for i in 0..one.size {
    for j in 0..i {
      if (one[i] == one[j]) != (other[i] == other[j]) { return false }
    }
  }

  true
}

// A strip in words, as a screen reader says it.
pub fn spell(blocks: [Dye]) -> Text { blocks.map(dye => dye.name).join(", ") }
