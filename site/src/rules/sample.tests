// Whole cloths, scored by hand.
import json
import ./cloth { Attempt, Cloth, Pace }
import ./letters { strip }
import ./loom { Loom }
import ./plan { Kind }
import ./unfinished { Progress }

fn attempt(model: Str, answer: Str, noticed: Bool = true) -> Attempt {
  Attempt { model: strip(model), answer: strip(answer), noticed }
}

// Each comment has the blocks carried, and then the ideas.
pub fn sample_attempts() -> List<Attempt> {
  [
    attempt("YGGY YGGY", "YGGY YGGY"),                      // 8 of 8, 4 of 4
    attempt("RBKB RBKB RBKB RBKB", "RBKB RBKB RBKB RBKB"),  // 16 of 16, 4 of 4
    attempt("YKR YKR YKR YKR", "KR YKR YKR YKR"),           // 11 of 12, 3 of 4
    attempt("GYRB BRYG GYRB", "GYRB BRYG"),                 // 8 of 12, 5 of 6
    attempt("WB YRK KRY", "WB YRK KRY G", noticed: false),  // 8 of 8, 5 of 6
    attempt("YKGR YKBR RBKY RGKY", "YKGR YKBR RBKY RGKY"),  // 16 of 16, 6 of 6
    attempt("RYGBKW WKBGYR BGYR", "RYGBKW WKBGYR KK"),      // 12 of 16, 7 of 8
    attempt("GK YRBWY YWBRY", "GK YRBW", noticed: false),   // 6 of 12, 6 of 8
    attempt("YGRBKWGY", "YGRK", noticed: false),            // 4 of 8, 4 of 8
  ]
}

fn exact(model: Str, is_guided: Bool = false) -> Attempt {
  Attempt { model: strip(model), answer: strip(model), noticed: false, is_guided }
}

// A whole paired cloth, with no errors.
pub fn exact_pairs() -> List<Attempt> {
  [
    exact("GYRB BRYG GYRB"),
    exact("WKRG WKRG GRKW", is_guided: true),
    exact("YGRB YKRB BRKY BRGY", is_guided: true),
    exact("YGRB BRGY YGRB BRGY"),
    exact("GK YRBWY YWBRY", is_guided: true),
    exact("RYGBK KBGYR WG"),
    exact("RYGBKW WKBGYR BGYR"),
    exact("KWBYGR KWBYGR RGYB", is_guided: true),
  ]
}

// Each side carries just so many blocks, counted from the start of its first strip.
pub fn pairs_carrying(guided: Int, plain: Int) -> List<Attempt> {
  var attempts = exact_pairs(), guided_left = guided, plain_left = plain
  for edit next in attempts {
    edit left = if next.is_guided { guided_left } else { plain_left }
    next.answer.truncate(min(left, next.model.size))
    left -= next.answer.size
  }

  attempts
}

// One side is exact, and the other has the first three quarters of each strip.
pub fn pairs_favoring(is_guided: Bool) -> List<Attempt> {
  var attempts = exact_pairs()
  for edit next in attempts {
    if next.is_guided != is_guided { next.answer.truncate(next.model.size * 3 / 4) }
  }

  attempts
}

pub fn cloth_of(kind: Kind, attempts: [Attempt], pace: Pace = :steady) -> Cloth {
  var cloth = Cloth(pace, kind: kind)
  for next in attempts {
    if not cloth.sew(next) { panic("the sample doesn't follow the plan") }
  }

  cloth
}

// The first so many strips of `sample_attempts`, or of `exact_pairs`.
pub fn sample_cloth(kind: Kind, strips: Int, pace: Pace = :steady) -> Cloth {
  attempts = match kind {
    :nine => sample_attempts()
    :paired => exact_pairs()
  }

  cloth_of(kind, attempts[..strips], pace: pace)
}

// A chest as the page saves it, whether or not it's sound. The shelf has the newest first.
pub fn saved_chest(cloth: Cloth, shelf: List<Cloth> = []) -> Text {
  json.fill(`{"cloth":?,"finished":?}`, cloth, shelf)
}

// A loom for a strip of this length.
pub fn loom_of(length: Int, letters: Str) -> Loom {
  var loom = Loom(length)
  for dye in strip(letters) { loom.weave(:block(dye)) }
  loom
}

// An unfinished strip as the page saves it, whether or not it fits.
pub fn saved_unfinished(cloth: Cloth, model: Str, progress: Progress) -> Text {
  json.fill(`{"id":1,"cloth":?,"model":?,"progress":?}`, cloth, strip(model), progress)
}
