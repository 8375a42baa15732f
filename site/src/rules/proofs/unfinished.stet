part of unfinished

pub proof fn what_is_kept_reads_back(kept: Unfinished?) {
  claim json.try_decode<Unfinished?>(json.encode(kept)) == some(kept)
}

// What's handed in if the strip is picked up on a page that has just been opened.
spec fn hand_in_after_reload(kept: Unfinished, noticed: Bool) -> Attempt? {
  var strip = kept, apprentice = Apprentice()
  strip.pick_up()
  apprentice.study(strip.model, strip.is_guided())
  catch_up(edit apprentice, strip.progress)
  attempt = apprentice.hand_in(noticed)
  attempt
}

pub proof fn a_reload_changes_no_answer(strip: Unfinished, noticed: Bool) {
  claim if strip.progress is :weaving(loom) {
    hand_in_after_reload(strip, noticed) is some(attempt)
      and attempt.model == strip.model
      and attempt.answer == loom.blocks
      and strip.cloth.next_assignment() is some(next)
      and attempt.fits(next)
  }
}

spec fn sew_twice(before: Chest, attempt: Attempt, seen: Cloth) -> (Bool, Bool) {
  var chest = before
  first = chest.sew(attempt, seen)
  second = chest.sew(attempt, seen)
  (first, second)
}

// Only its own cloth takes a kept strip, whatever was woven, and that won't take it again.
pub proof fn a_kept_strip_is_sewn_once(strip: Unfinished, attempt: Attempt, chest: Chest) {
  require attempt.model == strip.model and attempt.is_guided == strip.is_guided()
  claim sew_twice(chest, attempt, strip.cloth) == (chest.cloth == strip.cloth, false)
}
