import json { Json }

// A block is known by its dye alone.
pub table Dye | label: Str {
  gold        | "Gold"
  green       | "Green"
  red         | "Red"
  blue        | "Blue"
  black       | "Black"
  white       | "White"
}

pub Dye is Json

// The longest loom holds this many blocks.
pub const max_blocks = 18

pub type Strip = List<Dye> where it.size <= max_blocks

pub fn Dye.swapped(self, one: Dye, other: Dye) -> Dye {
  if self == one { other } else if self == other { one } else { self }
}

// A strip in words, as a screen reader says it.
pub fn spell(blocks: [Dye]) -> Text { blocks.map(dye => dye.name).join(", ") }
