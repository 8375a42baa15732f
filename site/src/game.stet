// Where the player is, and the moves that they can make from there.
import ./bench
import ./notice { Notice }
import ./rules/apprentice { Apprentice, catch_up }
import ./rules/cloth { Cloth, Pace }
import ./rules/contrast { Pool, pool_with }
import ./rules/lesson { Lesson }
import ./rules/loom { Loom }
import ./rules/plan { Kind }
import ./rules/unfinished { Unfinished }
import ./saves
import ./tabs

var apprentice = Apprentice()
pub var is_finishing = false

pub live stage = @apprentice.stage
pub live loom = @apprentice.loom
pub live is_guided = @apprentice.is_guided
live is_carrying = @stage is :studying(_, _) | :crossing(_) | :weaving(_)

pub live cloth = saves.chest.cloth
pub live earlier_cloths = saves.chest.finished
pub live is_chest_unreadable = saves.is_chest_unreadable
pub live has_save_failed = saves.has_failed

pub live seconds_studied = match saves.last_copy?.progress {
  some(:studying(seconds)) => seconds
  else => 0
}

pub fn pool(shown: Cloth) -> Pool? { pool_with(shown, saves.chest) }

pub fn set_pace(pace: Pace) {
  if saves.change_chest(it => it.set_pace(pace)) { saves.end_strip() }
}

pub fn set_kind(kind: Kind) {
  if saves.change_chest(it => it.set_kind(kind)) { saves.end_strip() }
}

pub fn uncover() {
  notice.clear()

  // A tab that hasn't heard of a newer cloth mustn't replace the strip that's kept for it.
  seen = copy @cloth
  saves.read_again()
  if @cloth != seen or seen.is_finished() { return }

  // Another tab may still have the strip, and needs a moment to save it again.
  if tabs.drop_damaged_copy() { return notice.give(:dropped) }

  if tabs.start_strip(seen) { show_saved_strip() } else { resume() }
}

task open_where_left_off {
  if tabs.drop_damaged_copy() { return notice.give(:dropped) }

  if saves.last_copy is not none { resume() }
}

fn resume() {
  tabs.charge_for_resuming()
  show_saved_strip()
  notice.give(:picked_up)
}

// Every strip begins in study. One that has got further is caught up before anything is drawn.
fn show_saved_strip() {
  strip = tabs.open_saved_strip() else return
  bench.clear()
  @apprentice.study(strip.model, strip.is_guided())
  follow_strip()
}

pub fn study_until(seconds: Int) { make_move(it => it.study_until(seconds)) }

pub fn cross() { make_move(it => it.cross()) }

pub fn sit_down() { make_move(it => it.sit_down()) }

pub fn set_loom(changed: Loom) {
  seen = copy @loom
  @apprentice.set_loom(changed)
  if @stage is :weaving(_) { make_move(it => it.set_loom(changed, seen)) }
}

pub fn finish() { @is_finishing = @stage is :weaving(_) }

pub fn keep_weaving() { @is_finishing = false }

pub fn sew(noticed: Bool) {
  attempt = @apprentice.hand_in(noticed) else return
  @is_finishing = false
  strip = reconcile_or_leave() else return

  // The cloth is saved first, so that a tab which finds the strip gone can see where it went.
  is_sewn = saves.change_chest(it => it.sew(attempt, strip.cloth))
  saves.end_strip()
  if not is_sewn { return leave_strip(:set_aside) }

  // In storage that's full, ending the strip may have made room for it.
  saves.retry_chest()
}

pub fn move_on() { @apprentice.move_on() }

pub fn practice(lesson: Lesson) {
  bench.clear()
  notice.clear()
  @apprentice.practice(lesson)
}

pub fn look_back(earlier: Cloth) {
  notice.clear()
  @apprentice.look_back(earlier)
}

// `seen` is the cloth that the player chose to shelve or discard.
pub fn start_cloth(seen: Cloth, kind: Kind? = none) {
  is_started = saves.change_chest(it => it.start_cloth(seen, kind: kind))
  if is_started {
    saves.end_strip()
    notice.clear()
  } else {
    notice.give(:cloth_kept)
  }
}

// A move is made on the shared strip, and then every tab that has it open follows it.
fn make_move(change: pure fn(edit Unfinished)) {
  var strip = reconcile_or_leave() else return
  change(edit strip)
  tabs.share_move(strip)
  follow_strip()
}

// Takes the player to where the shared strip has got to. It also runs when another tab saves.
pub fn follow_strip() {
  if not @is_carrying { return }

  strip = reconcile_or_leave() else return
  seen = copy @loom
  catch_up(edit @apprentice, strip.progress)
  if @loom != seen { bench.clear() }
}

// Gives the strip to go on with. If it has ended elsewhere, the player is sent away and told why.
fn reconcile_or_leave() -> Unfinished? {
  match try tabs.reconcile() {
    :goes_on(strip) => return strip
    :handed_in => leave_strip(:handed_in)
    :set_aside => leave_strip(:set_aside)
  }

  none
}

fn leave_strip(why: Notice) {
  move_on()
  @is_finishing = false
  notice.give(why)
}
