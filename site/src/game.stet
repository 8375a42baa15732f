// Where the player is, and the cloth so far.
import storage
import widgets/toasts
import ./bench
import ./rules/chest { Chest }
import ./rules/cloth { Attempt, Cloth, Pace }
import ./rules/dye { Strip }
import ./rules/invent { invent }
import ./rules/lesson { Lesson }

const crossing_time = 3s

pub type Stage =
  | ready
  | studying(model: Strip)
  | crossing(model: Strip)
  | weaving(model: Strip)
  | reviewing(Attempt)
  | practicing(Lesson)
  | looking_back(Cloth)

pub var stage = Stage.ready
pub var is_finishing = false
var seconds_studied = 0

live chest = storage.slot("chest", Chest(), on.outside_change: set_strip_aside())
pub live cloth = @chest.value.cloth
pub live earlier_cloths = @chest.value.finished
pub live seconds_left = @cloth.pace.seconds.map(seconds => seconds - @seconds_studied)

// A double click on Uncover mustn't send the player off before they've seen anything.
pub live can_cross = @seconds_studied >= 1

pub fn set_pace(pace: Pace) { @chest.change(it => it.set_pace(pace)) }

// The model is invented only now, so that no reload can give a second look at it.
pub fn uncover() {
  assignment = @cloth.next_assignment() else return
  bench.set_up(assignment.length)
  @seconds_studied = 0
  @stage = :studying(invent(assignment, Random.below(1_000_000_000)))
}

pub fn cross() {
  if @stage is :studying(model) { @stage = :crossing(model) }
}

pub fn finish() { @is_finishing = @stage is :weaving(_) }

pub fn keep_weaving() { @is_finishing = false }

pub fn sew(noticed: Bool) {
  :weaving(model) = @stage else return
  attempt = Attempt { model, answer: bench.loom.blocks, noticed }
  @is_finishing = false
  is_sewn = @chest.change(it => it.sew(attempt))
  @stage = if is_sewn { :reviewing(attempt) } else { :ready }
}

pub fn move_on() { @stage = :ready }

pub fn practice(lesson: Lesson) {
  bench.set_up(lesson.model().size)
  @stage = :practicing(lesson)
}

pub fn look_back(earlier: Cloth) { @stage = :looking_back(earlier) }

pub fn start_cloth() { @chest.change(it => it.start_cloth()) }

// Another tab may have sewn this strip's place, or changed the pace that it was studied at.
fn set_strip_aside() {
  if @stage is :studying(_) | :crossing(_) | :weaving(_) {
    @stage = :ready
    @is_finishing = false
    toasts.show("Your cloth changed in another tab, so this strip was set aside.")
  }
}

task time_the_study {
  run while @stage is :studying(_)

  while @seconds_left != some(0) {
    await sleep(1s)
    if Window.is_visible() { @seconds_studied += 1 }
  }

  cross()
}

task walk_across {
  run while @stage is :crossing(_)

  await sleep(crossing_time)
  if @stage is :crossing(model) { @stage = :weaving(model) }
}
