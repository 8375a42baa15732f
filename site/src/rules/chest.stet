// The saved cloths: the one being woven, and the finished ones, newest first.
import json { Json }
import ./cloth { Attempt, Cloth, Pace }
import ./plan { Kind }

pub const max_finished = 12

// A saved chest that breaks one of the first two claims can't be read.
pub type Chest {
  pub readonly cloth: Cloth = Cloth(:steady),
  pub readonly finished: List<Cloth> = [],
}
  claim every cloth in @finished { cloth.is_finished() }
  claim @finished.size <= max_finished
  // Nothing else touches a finished cloth, or takes a strip off the one being woven.
  claim every method except [start_cloth] {
    @finished == old @finished and (old @cloth.strips).is_prefix_of(@cloth.strips)
  }

pub Chest is Json

pub fn Chest.new() -> Chest { Chest {} }

// `seen` is the cloth that the strip was woven for, which another tab may have changed since.
pub fn Chest.sew(edit self, attempt: Attempt, seen: Cloth) -> Bool {
  spec is_next = seen.next_assignment() is some(next) and attempt.fits(next)
  claim result == (old @cloth == seen and is_next)
  claim @cloth.strips == (if result { seen.strips + [attempt] } else { old @cloth.strips })
  claim @cloth.pace == old @cloth.pace and @cloth.kind == old @cloth.kind

  if @cloth != seen { return false }

  @cloth.sew(attempt)
}

// Returns whether that changed the cloth.
pub fn Chest.set_pace(edit self, pace: Pace) -> ignorable Bool {
  claim result == (@cloth != old @cloth)

  before = @cloth.pace
  @cloth.set_pace(pace)
  @cloth.pace != before
}

// Returns whether that changed the cloth.
pub fn Chest.set_kind(edit self, kind: Kind) -> ignorable Bool {
  claim result == (@cloth != old @cloth)

  before = @cloth.kind
  @cloth.set_kind(kind)
  @cloth.kind != before
}

// A cloth that isn't finished is thrown away, but only if it's the one that the player has `seen`.
// The new one is of the same kind, unless another is given.
pub fn Chest.start_cloth(edit self, seen: Cloth, kind: Kind? = none) -> Bool {
  claim result == (old @cloth == seen)
  claim @cloth == (if result { Cloth(seen.pace, kind: kind else seen.kind) } else { old @cloth })

  // The earlier cloths stay, in order, and the oldest goes only to make room for a thirteenth.
  claim if not (result and seen.is_finished()) {
    @finished == old @finished
  } else if old @finished.size < 12 {
    @finished == [old @cloth] + old @finished
  } else {
    @finished == [old @cloth] + (old @finished)[..11]
  }

  if @cloth != seen { return false }

  if @cloth.is_finished() {
    @finished.insert(0, @cloth)
    @finished.truncate(max_finished)
  }

  @cloth = Cloth(@cloth.pace, kind: kind else @cloth.kind)
  true
}
