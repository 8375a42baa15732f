// All that the browser keeps: the chest of cloths, a copy of the unfinished strip, and a mark that
// says which strip is under way.
import storage
import ./game
import ./rules/chest { Chest }
import ./rules/fate { Found, UnderWay }
import ./rules/unfinished { Unfinished }

const copy_key = "unfinished"

// The strip has a slot of its own, so that damage to it can't hide the cloths, and laying a block
// doesn't save them all again.
live copy_slot = storage.slot<Unfinished?>(
  copy_key,
  none,
  shows_notice: false,
  on.outside_change: game.follow_strip(),
)

live mark_slot = storage.slot("under_way", UnderWay {}, shows_notice: false)

live chest_slot =
  storage.slot("chest", Chest(), shows_notice: false, on.outside_change: game.follow_strip())

pub live chest = @chest_slot.value
pub live is_chest_unreadable = @chest_slot.is_unreadable
pub live has_failed = @chest_slot.has_failed or @copy_slot.has_failed
pub live mark = @mark_slot.value

// While the copy can't be read, this is the last one that could.
pub live last_copy = @copy_slot.value

pub live found_copy: Found = match @copy_slot.found {
  _ if @copy_slot.is_unreadable => :unreadable
  some(some(strip)) => :kept(strip)
  some(none) => :ended
  none => :missing
}

// A tab may not yet have heard of what another has saved.
pub fn read_again() {
  @chest_slot.read_again()
  @copy_slot.read_again()
  @mark_slot.read_again()
}

// Returns what `change` does, which is whether it changed anything.
pub fn change_chest(change: pure fn(edit Chest) -> Bool) -> Bool { @chest_slot.change(change) }

pub fn retry_chest() {
  if @chest_slot.has_failed { @chest_slot.set(copy @chest) }
}

// app.stet lists each function that may save. Going through this one lets a caller save the strip's
// copy without being on that list, which would let it save over the cloths too.
pub fn change_copy<R: Owned>(change: pure fn(edit Unfinished?) -> R) -> R {
  @copy_slot.change(change)
}

pub fn set_mark(id: Int?) { @mark_slot.set(UnderWay { id }) }

// The copy is then found to have `ended`, so no tab brings the strip back, even if its cloth is
// changed back. With an id, another strip's copy or mark is left alone.
pub fn end_strip(only_id: Int? = none) {
  is_its_copy = @found_copy is :kept(strip) and strip.id == only_id
  if only_id is none or is_its_copy { change_copy(it => it = none) }
  if only_id is none or @mark.id == only_id { set_mark(none) }
}

// The copy is then found to be `missing`, and the mark stays, so a tab that still has the strip
// saves it again. The slot has no way to remove its text.
pub fn drop_copy() { _ = Storage.set(:local, copy_key, none) }
