// A whole cloth, scored by hand. Each comment has the blocks carried, and then the ideas.
import ./chest { Chest }
import ./cloth { Attempt, Cloth }
import ./letters { strip }

fn attempt(model: Str, answer: Str, noticed: Bool = true) -> Attempt {
  Attempt { model: strip(model), answer: strip(answer), noticed }
}

pub fn sample_attempts() -> List<Attempt> {
  [
    attempt("YGGY YGGY", "YGGY YGGY"),                      // 8 of 8, 4 of 4
    attempt("RBKB RBKB RBKB RBKB", "RBKB RBKB RBKB RBKB"),  // 16 of 16, 4 of 4
    attempt("YKR YKR YKR YKR", "KR YKR YKR YKR"),           // 11 of 12, 3 of 4
    attempt("GYRB BRYG GYRB", "GYRB BRYG"),                 // 8 of 12, 5 of 6
    attempt("WB YRK KRY", "WB YRK KRY G", noticed: false),  // 8 of 8, 5 of 6
    attempt("YKGR YKBR RBKY RGKY", "YKGR YKBR RBKY RGKY"),  // 16 of 16, 6 of 6
    attempt("RYGBKW WKBGYR BGYR", "RYGBKW WKBGYR KK"),      // 12 of 16, 7 of 8
    attempt("GK YRBWY YWBRY", "GK YRBW", noticed: false),   // 6 of 12, 6 of 8
    attempt("YGRBKWGY", "YGRK", noticed: false),            // 4 of 8, 4 of 8
  ]
}

pub fn cloth_of(attempts: [Attempt]) -> Cloth {
  var cloth = Cloth(:steady)
  for next in attempts {
    if not cloth.sew(next) { panic("the sample doesn't follow the plan") }
  }

  cloth
}

// Starts each cloth in turn, and sews its strips on.
pub fn chest_of(cloths: [List<Attempt>]) -> Chest {
  var chest = Chest()
  for attempts in cloths {
    _ = chest.start_cloth(copy chest.cloth)
    for next in attempts {
      if not chest.sew(next, copy chest.cloth) { panic("the sample doesn't follow the plan") }
    }
  }

  chest
}
