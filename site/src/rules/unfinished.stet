// What's kept of a strip, from when it's uncovered until it's handed in or set aside.
import json { Json }
import ./apprentice { Apprentice, catch_up }
import ./chest { Chest }
import ./cloth { Attempt, Cloth }
import ./dye { Strip }
import ./invent { invent, meets }
import ./loom { Loom }

part proofs/unfinished

// `seconds` is how long the strip has been studied.
pub type Progress = studying(seconds: Int) | crossing | weaving(Loom)

pub Progress is Json

// `cloth` is as it was when the strip was uncovered, and `id` tells the strip from another that's
// uncovered for the same place. A saved strip that breaks one of the first three claims can't be
// read.
pub type Unfinished {
  pub readonly id: Int,
  pub readonly cloth: Cloth,
  pub readonly model: Strip,
  pub readonly progress: Progress,
}
  claim @cloth.next_assignment() is some(next) and meets(@model, next)
  claim if @progress is :weaving(loom) { loom.room == @model.size + 2 }
  // It's never in sight once its time is up. With no clock, only the first second is counted.
  claim if @progress is :studying(seconds) { 0 <= seconds < (@cloth.pace.seconds else 2) }
  claim every method {
    @id == old @id and @cloth == old @cloth and @model == old @model
  }
  // No time is given back, and there's no going back across the courtyard.
  claim every method {
    (if @progress is :studying(now) { old @progress is :studying(before) and before <= now })
      and (if old @progress is :weaving(_) { @progress is :weaving(_) })
  }
  claim every method except [set_loom] {
    if old @progress is :weaving(_) { @progress == old @progress }
  }

pub Unfinished is Json

pub fn Unfinished.is_guided(self) -> Bool { @cloth.next_assignment()?.is_guided == some(true) }

// Each tab counts the seconds for itself, and the one that has counted furthest is believed.
pub fn Unfinished.study_until(edit self, seconds: Int) {
  claim if old @progress is :studying(before) and @cloth.pace.seconds is some(limit) {
    @progress == (if seconds < limit { :studying(max(before, seconds)) } else { :crossing })
  }

  :studying(before) = @progress else return
  @progress = match @cloth.pace.seconds {
    some(limit) => if seconds < limit { :studying(max(before, seconds)) } else { :crossing }
    none => :studying(1)
  }
}

// The second that was under way counts as spent, or quick reloads would stop the clock.
pub fn Unfinished.pick_up(edit self) {
  claim if old @progress is not :studying(_) { identical(self, old self) }
  claim if old @progress is :studying(before) and @cloth.pace.seconds is some(limit) {
    @progress == (if before + 1 < limit { :studying(before + 1) } else { :crossing })
  }

  if @progress is :studying(seconds) { @study_until(seconds + 1) }
}

pub fn Unfinished.cross(edit self) {
  claim @progress == (if old @progress is :studying(_) { :crossing } else { old @progress })

  if @progress is :studying(_) { @progress = :crossing }
}

pub fn Unfinished.sit_down(edit self) {
  claim @progress is :weaving(loom) and (old @progress is :weaving(_) or loom.blocks.is_empty())

  if @progress is not :weaving(_) { @progress = :weaving(Loom(@model.size)) }
}

// `seen` is the loom that the player changed, which another tab may have changed since.
pub fn Unfinished.set_loom(edit self, changed: Loom, seen: Loom) {
  require changed.room == seen.room
  claim @progress
    == (if old @progress == :weaving(seen) { :weaving(changed) } else { old @progress })

  if @progress == :weaving(seen) { @progress = :weaving(changed) }
}

// Invents a strip for the cloth's next place, unless one is kept for it. Returns whether it did.
pub fn uncover(edit kept: Unfinished?, cloth: Cloth, seed: Int) -> Bool {
  spec is_kept = old kept is some(strip) and strip.cloth == cloth
  claim result == (not is_kept and not cloth.is_finished())
  claim if result {
    kept is some(strip) and strip.cloth == cloth and strip.progress == :studying(0)
  } else {
    identical(kept, old kept)
  }

  if kept is some(strip) and strip.cloth == cloth { return false }

  next = cloth.next_assignment() else return false
  kept = Unfinished { id: seed, cloth, model: invent(next, seed), progress: :studying(0) }
  true
}
