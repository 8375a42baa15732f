// Where the player is, and the cloth so far.
import ./bench
import ./notice { Notice }
import ./rules/apprentice { Apprentice, catch_up }
import ./rules/cloth { Cloth, Pace }
import ./rules/contrast { Pool, pool_with }
import ./rules/fate { carry_on, was_handed_in }
import ./rules/lesson { Lesson }
import ./rules/loom { Loom }
import ./rules/plan { Kind }
import ./rules/unfinished { Unfinished }
import ./saves

const crossing_time = 3s

var apprentice = Apprentice()
pub var is_finishing = false

// The strip that this tab last took up, as it last saw it, and the shelf as it was back then.
var held: Unfinished? = none
var shelf_before: List<Cloth> = []

pub live stage = @apprentice.stage
pub live loom = @apprentice.loom
pub live is_guided = @apprentice.is_guided
live is_carrying = @stage is :studying(_, _) | :crossing(_) | :weaving(_)

pub live cloth = saves.chest.cloth
pub live earlier_cloths = saves.chest.finished
pub live is_chest_unreadable = saves.is_chest_unreadable
pub live has_save_failed = saves.has_failed

live seconds_studied = match saves.last_copy?.progress {
  some(:studying(seconds)) => seconds
  else => 0
}

pub live seconds_left = @cloth.pace.seconds.map(seconds => seconds - @seconds_studied)

// A double click on Uncover mustn't send the player off before they've seen anything.
pub live can_cross = @seconds_studied >= 1

pub fn pool(shown: Cloth) -> Pool? { pool_with(shown, saves.chest) }

pub fn set_pace(pace: Pace) {
  if saves.change_chest(it => it.set_pace(pace)) { saves.end_strip() }
}

pub fn set_kind(kind: Kind) {
  if saves.change_chest(it => it.set_kind(kind)) { saves.end_strip() }
}

pub fn uncover() {
  notice.clear()

  // A tab that hasn't heard of a newer cloth mustn't replace the strip that's kept for it.
  seen = copy @cloth
  saves.read_again()
  if @cloth != seen or seen.is_finished() { return }

  // Another tab may still have the strip, and needs a moment to save it again.
  if drop_if_damaged() { return }

  seed = Random.below(1_000_000_000)
  if saves.change_copy(it => unfinished.uncover(edit it, seen, seed)) {
    take_up()
  } else {
    pick_up()
  }
}

task open_where_left_off {
  if not drop_if_damaged() and saves.last_copy is not none { pick_up() }
}

// Returns whether it did.
fn drop_if_damaged() -> Bool {
  if not saves.found_copy.is_damaged(@cloth) { return false }

  // If it were left where it is, it would be reported at every visit.
  saves.drop_copy()
  notice.give(:dropped)
  true
}

fn pick_up() {
  saves.change_copy(it => if edit it is some(strip) { strip.pick_up() })
  take_up()
  notice.give(:picked_up)
}

fn take_up() {
  strip = saves.last_copy else return
  bench.clear()
  @held = strip
  @shelf_before = @earlier_cloths
  saves.set_mark(strip.id)
  @apprentice.study(strip.model, strip.is_guided())
  follow_strip()
}

pub fn cross() { change_strip(it => it.cross()) }

pub fn set_loom(changed: Loom) {
  seen = copy @loom
  @apprentice.set_loom(changed)
  if @stage is :weaving(_) { change_strip(it => it.set_loom(changed, seen)) }
}

pub fn finish() { @is_finishing = @stage is :weaving(_) }

pub fn keep_weaving() { @is_finishing = false }

pub fn sew(noticed: Bool) {
  attempt = @apprentice.hand_in(noticed) else return
  @is_finishing = false
  strip = check_strip() else return

  // The cloth is saved first, so that a tab which finds the strip gone can see where it went.
  is_sewn = saves.change_chest(it => it.sew(attempt, strip.cloth))
  saves.end_strip()
  if not is_sewn { return leave_strip(:set_aside) }

  // In storage that's full, ending the strip may have made room for it.
  saves.retry_chest()
}

pub fn move_on() { @apprentice.move_on() }

pub fn practice(lesson: Lesson) {
  bench.clear()
  notice.clear()
  @apprentice.practice(lesson)
}

pub fn look_back(earlier: Cloth) {
  notice.clear()
  @apprentice.look_back(earlier)
}

// `seen` is the cloth that the player chose to shelve or discard.
pub fn start_cloth(seen: Cloth, kind: Kind? = none) {
  is_started = saves.change_chest(it => it.start_cloth(seen, kind: kind))
  if is_started {
    saves.end_strip()
    notice.clear()
  } else {
    notice.give(:cloth_kept)
  }
}

// A move is made on the kept strip, and then every tab that has that strip follows it.
fn change_strip(change: pure fn(edit Unfinished)) {
  var strip = check_strip() else return
  change(edit strip)
  @held = strip
  saves.change_copy(it => it = copy strip)
  follow_strip()
}

pub fn follow_strip() {
  if not @is_carrying { return }

  strip = check_strip() else return
  seen = copy @loom
  catch_up(edit @apprentice, strip.progress)
  if @loom != seen { bench.clear() }
}

// Another tab may have gone on with this strip, dropped a damaged copy of it, handed it in, or
// changed its cloth. If the strip is over, this tells the player and gives none.
fn check_strip() -> Unfinished? {
  mine = try copy @held
  saves.read_again()
  @held = carry_on(mine, saves.found_copy, saves.mark, @cloth)
  if @held is some(strip) {
    if saves.found_copy != :kept(strip) { saves.change_copy(it => it = copy strip) }
  } else {
    saves.end_strip(only_id: mine.id)
    is_handed_in = was_handed_in(mine, @shelf_before, saves.chest)
    leave_strip(if is_handed_in { :handed_in } else { :set_aside })
  }

  @held
}

fn leave_strip(why: Notice) {
  move_on()
  @is_finishing = false
  notice.give(why)
}

task time_the_study {
  run while @stage is :studying(_, _)

  while @seconds_left is not none or not @can_cross {
    // This is read before the wait, so that two tabs don't both count the same second.
    seconds = @seconds_studied + 1
    await sleep(1s)
    if Window.is_visible() { change_strip(it => it.study_until(seconds)) }
  }
}

task walk_across {
  run while @stage is :crossing(_)

  await sleep(crossing_time)
  change_strip(it => it.sit_down())
}
