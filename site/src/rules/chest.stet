// All that the page saves: the cloth being woven, and the finished ones, newest first.
import json { Json }
import ./cloth { Attempt, Cloth, Pace }

pub const max_finished = 12

// A saved chest that breaks one of the first two claims can't be read.
pub type Chest {
  pub readonly cloth: Cloth = Cloth(:steady),
  pub readonly finished: List<Cloth> = [],
}
  claim every cloth in @finished { cloth.is_finished() }
  claim @finished.size <= max_finished
  // Nothing else touches a finished cloth, or takes a strip off the one being woven.
  claim every method except [start_cloth] {
    @finished == old @finished and (old @cloth.strips).is_prefix_of(@cloth.strips)
  }

pub Chest is Json

pub fn Chest.new() -> Chest { Chest {} }

pub fn Chest.sew(edit self, attempt: Attempt) -> Bool {
  claim result == (@cloth.strips == old @cloth.strips + [attempt])

  @cloth.sew(attempt)
}

pub fn Chest.set_pace(edit self, pace: Pace) { @cloth.set_pace(pace) }

// A cloth that isn't finished is thrown away.
pub fn Chest.start_cloth(edit self) {
  claim @cloth == Cloth(old @cloth.pace)

  // The earlier cloths stay, in order, and the oldest goes only to make room for a thirteenth.
  claim if not (old @cloth).is_finished() {
    @finished == old @finished
  } else if old @finished.size < 12 {
    @finished == [old @cloth] + old @finished
  } else {
    @finished == [old @cloth] + (old @finished)[..11]
  }

  if @cloth.is_finished() {
    @finished.insert(0, @cloth)
    @finished.truncate(max_finished)
  }

  @cloth = Cloth(@cloth.pace)
}
