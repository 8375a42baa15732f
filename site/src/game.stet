// Where the player is, and the cloth so far.
import storage
import widgets/toasts
import ./bench
import ./rules/apprentice { Apprentice }
import ./rules/chest { Chest }
import ./rules/cloth { Cloth, Pace }
import ./rules/contrast { Pool, pool_with }
import ./rules/invent { invent }
import ./rules/lesson { Lesson }
import ./rules/loom { Loom }
import ./rules/plan { Kind }

const crossing_time = 3s

var apprentice = Apprentice()
pub var is_finishing = false
var seconds_studied = 0

// The cloth as it was when the strip was uncovered.
var uncovered_for = Cloth(:steady)

pub live stage = @apprentice.stage
pub live loom = @apprentice.loom
pub live is_guided = @apprentice.is_guided

live chest = storage.slot("chest", Chest(), on.outside_change: hear_other_tab())
pub live cloth = @chest.value.cloth
pub live earlier_cloths = @chest.value.finished
pub live is_chest_unreadable = @chest.is_unreadable
pub live seconds_left = @cloth.pace.seconds.map(seconds => seconds - @seconds_studied)

// A double click on Uncover mustn't send the player off before they've seen anything.
pub live can_cross = @seconds_studied >= 1

pub fn pool(shown: Cloth) -> Pool? { pool_with(shown, @chest.value) }

pub fn set_pace(pace: Pace) { @chest.change(it => it.set_pace(pace)) }

pub fn set_kind(kind: Kind) { @chest.change(it => it.set_kind(kind)) }

// The model is invented only now, so that no reload can give a second look at it.
pub fn uncover() {
  assignment = @cloth.next_assignment() else return
  bench.clear()
  @seconds_studied = 0
  @uncovered_for = @cloth
  @apprentice.study(invent(assignment, Random.below(1_000_000_000)), assignment.is_guided)
}

pub fn cross() { @apprentice.cross() }

pub fn set_loom(changed: Loom) { @apprentice.set_loom(changed) }

pub fn finish() { @is_finishing = @stage is :weaving(_) }

pub fn keep_weaving() { @is_finishing = false }

pub fn sew(noticed: Bool) {
  attempt = @apprentice.hand_in(noticed) else return
  @is_finishing = false
  seen = copy @uncovered_for
  is_sewn = @chest.change(it => it.sew(attempt, seen))
  if not is_sewn { set_strip_aside() }
}

pub fn move_on() { @apprentice.move_on() }

pub fn practice(lesson: Lesson) {
  bench.clear()
  @apprentice.practice(lesson)
}

pub fn look_back(earlier: Cloth) { @apprentice.look_back(earlier) }

// `seen` is the cloth that the player chose to shelve or discard.
pub fn start_cloth(seen: Cloth, kind: Kind? = none) {
  is_started = @chest.change(it => it.start_cloth(seen, kind: kind))
  if not is_started {
    toasts.show("Your cloth changed in another tab, so it was kept.")
  }
}

// Another tab may have sewn this strip's place, or changed the cloth's pace or kind.
fn hear_other_tab() {
  if @cloth == @uncovered_for { return }
  if @stage is :studying(_, _) | :crossing(_) | :weaving(_) { set_strip_aside() }
}

fn set_strip_aside() {
  move_on()
  @is_finishing = false
  toasts.show("Your cloth changed in another tab, so this strip was set aside.")
}

task time_the_study {
  run while @stage is :studying(_, _)

  while @seconds_left != some(0) {
    await sleep(1s)
    if Window.is_visible() { @seconds_studied += 1 }
  }

  cross()
}

task walk_across {
  run while @stage is :crossing(_)

  await sleep(crossing_time)
  @apprentice.sit_down()
}
