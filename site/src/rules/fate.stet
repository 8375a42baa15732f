// What has become of the strip that a tab has open, going by what the browser has saved.
import json { Json }
import ./chest { Chest }
import ./cloth { Attempt, Cloth, Pace }
import ./plan { Kind }
import ./unfinished { Progress, Unfinished }

part proofs/fate

// Marks the strip that has been opened, and not yet handed in or set aside. It's saved apart from
// the strip, so that a copy that was damaged can be told from one that has ended.
pub data UnderWay { id: Int? = none }

pub UnderWay is Json

// What's saved in the strip's place. `ended` was put there on purpose, as a strip was handed in or
// set aside.
pub type Found = kept(Unfinished) | ended | missing | unreadable

// A copy is of use only for the cloth that it was uncovered for.
pub fn Found.usable(self, cloth: Cloth) -> Unfinished? {
  if self is :kept(strip) and strip.cloth == cloth { strip } else { none }
}

pub fn Found.is_damaged(self, cloth: Cloth) -> Bool {
  self is :kept(_) | :unreadable and @usable(cloth) is none
}

table is_behind(one: Progress, other: Progress) -> Bool {
  :studying(seconds) | :studying(later) => seconds < later
  :studying(_)       | _                => true
  :crossing          | :weaving(_)      => true
  _                  | _                => false
}

// Gives the strip to go on with, if the one that the tab has `open` isn't over.
pub fn carry_on(open: Unfinished, found: Found, mark: UnderWay, cloth: Cloth) -> Unfinished? {
  spec is_replaced = found is :kept(other)
    and other.cloth == cloth
    and other.id != open.id
    and other.model != open.model

  // No damage loses a strip that's under way, and a strip that has ended is never saved again.
  claim if cloth != open.cloth or found is :ended or is_replaced {
    result is none
  } else {
    if mark.id == open.id { result is not none }
  }

  claim if result is some(strip) {
    found == :kept(strip) or (strip == open and mark.id == open.id)
  }

  // It's the same strip for the same cloth, and the player gets no more time and no second look.
  claim if result is some(strip) {
    strip.id == open.id
      and strip.model == open.model
      and strip.cloth == cloth
      and (if strip.progress is :studying(now) {
        open.progress is :studying(before) and before <= now
      })
      and (if open.progress is :weaving(_) { strip.progress is :weaving(_) })
  }

  if cloth != open.cloth or found is :ended { return none }

  if found.usable(cloth) is some(strip) {
    (has_id, has_model) = (strip.id == open.id, strip.model == open.model)
    if not has_id and not has_model { return none }
    if has_id and has_model and not is_behind(strip.progress, open.progress) { return strip }
  }

  if mark.id == open.id { open } else { none }
}

fn is_sewn_on(strip: Unfinished, cloth: Cloth) -> Bool {
  earlier = strip.cloth.strips
  (cloth.pace, cloth.kind) == (strip.cloth.pace, strip.cloth.kind)
    and cloth.strips.starts_with(earlier)
    and cloth.strips.get(earlier.size) is some(attempt)
    and attempt.model == strip.model
}

// `shelf` is as it was when the strip was opened. A cloth that was already on it may happen to
// have the same strip.
pub fn was_handed_in(strip: Unfinished, shelf: [Cloth], chest: Chest) -> Bool {
  is_sewn_on(strip, chest.cloth)
    or chest.finished.any(cloth => is_sewn_on(strip, cloth) and not shelf.has(cloth))
}
