import ./dye { Dye }

// Reads a strip that's written with a letter for each block. Y is gold, and K is black.
pub fn strip(letters: Str) -> List<Dye> {
  letters.bytes.filter(letter => letter != ' ').map(dye_for)
}

fn dye_for(letter: u8) -> Dye {
  Dye.all["YGRBKW".bytes.find(letter) else panic("no dye has that letter")]
}
