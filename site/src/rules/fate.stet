// What has become of the strip that a tab has open, going by what the browser has saved.
import json { Json }
import ./cloth { Cloth }
import ./unfinished { Progress, Unfinished }

// Which strip has been taken up, and not yet handed in or set aside. It's saved apart from the
// strip, so that a copy that was damaged can be told from one that has ended.
pub data UnderWay { id: Int? = none }

pub UnderWay is Json

// What's saved in the strip's place. It's `lost` if there's nothing there that can be read.
pub type Found = kept(Unfinished) | ended | lost

table is_behind(one: Progress, other: Progress) -> Bool {
  :studying(seconds) | :studying(later) => seconds < later
  :studying(_)       | _                => true
  :crossing          | :weaving(_)      => true
  _                  | _                => false
}

// Gives the strip to go on with, if the one that the tab has `held` isn't over.
pub fn carry_on(held: Unfinished, found: Found, under_way: UnderWay, cloth: Cloth) -> Unfinished? {
  spec is_replaced = found is :kept(other)
    and other.cloth == cloth
    and other.id != held.id
    and other.model != held.model

  // No damage loses a strip that's under way, and a strip that has ended is never saved again.
  claim if cloth != held.cloth or found is :ended or is_replaced {
    result is none
  } else {
    if under_way.id == held.id { result is not none }
  }
  claim if result is some(strip) {
    found == :kept(strip) or (strip == held and under_way.id == held.id)
  }

  // It's the same strip for the same cloth, and the player gets no more time and no second look.
  claim if result is some(strip) {
    strip.id == held.id
      and strip.model == held.model
      and strip.cloth == cloth
      and (if strip.progress is :studying(now) {
        held.progress is :studying(before) and before <= now
      })
      and (if held.progress is :weaving(_) { strip.progress is :weaving(_) })
  }

  if cloth != held.cloth or found is :ended { return none }

  if found is :kept(strip) and strip.cloth == cloth {
    (has_id, has_model) = (strip.id == held.id, strip.model == held.model)
    if not has_id and not has_model { return none }
    if has_id and has_model and not is_behind(strip.progress, held.progress) { return strip }
  }

  if under_way.id == held.id { held } else { none }
}
