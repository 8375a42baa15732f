// The browser's tabs share one unfinished strip. Each has it open as it last saw it, and keeps that
// in agreement with the saved copy.
import ./rules/cloth { Cloth }
import ./rules/fate { carry_on, was_handed_in }
import ./rules/unfinished { Unfinished }
import ./saves

var open_strip: Unfinished? = none
var shelf_when_opened: List<Cloth> = []

// Returns whether there was a damaged copy. If it stayed, it would be reported at every visit.
pub fn drop_damaged_copy() -> Bool {
  is_damaged = saves.found_copy.is_damaged(saves.chest.cloth)
  if is_damaged { saves.drop_copy() }
  is_damaged
}

// Saves a new strip for the cloth's next place, unless it has one already. Returns whether it did.
pub fn start_strip(cloth: Cloth) -> Bool {
  seed = Random.below(1_000_000_000)
  saves.change_copy(it => unfinished.uncover(edit it, cloth, seed))
}

// Coming back to a strip that's being studied costs a second, in every tab.
pub fn charge_for_resuming() {
  saves.change_copy(it => if edit it is some(strip) { strip.pick_up() })
}

// Makes the saved strip the one that this tab has open.
pub fn open_saved_strip() -> Unfinished? {
  strip = try copy saves.last_copy
  @open_strip = strip
  @shelf_when_opened = saves.chest.finished
  saves.set_mark(strip.id)
  strip
}

pub fn share_move(moved: Unfinished) {
  @open_strip = moved
  saves.change_copy(it => it = copy moved)
}

pub type Outcome = goes_on(Unfinished) | handed_in | set_aside

// Another tab may have gone on with the open strip, dropped a damaged copy of it, handed it in, or
// changed its cloth. This brings the open strip and the saved copy back into agreement, by updating
// or ending both. It gives none if no strip is open.
pub fn reconcile() -> Outcome? {
  mine = try copy @open_strip
  saves.read_again()
  @open_strip = carry_on(mine, saves.found_copy, saves.mark, saves.chest.cloth)
  if @open_strip is some(strip) {
    if saves.found_copy != :kept(strip) { saves.change_copy(it => it = copy strip) }
    return :goes_on(strip)
  }

  saves.end_strip(only_id: mine.id)
  if was_handed_in(mine, @shelf_when_opened, saves.chest) { :handed_in } else { :set_aside }
}
