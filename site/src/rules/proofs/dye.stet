part of dye

// No way of giving each color a different one of its own can disguise a strip.
pub proof fn new_colors_make_no_new_pattern(strip: [Dye], changed: [Dye], change: fn(Dye) -> Dye) {
  require changed == strip.map(change)
  require every one: Dye {
    every other: Dye { one == other or change(one) != change(other) }
  }

  claim is_same_pattern(strip, changed)
}
