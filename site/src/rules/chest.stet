// All that the page saves: the cloth being woven, and the finished ones, newest first.
import json { Json }
import ./cloth { Cloth }

pub const max_finished = 12

pub data Chest { cloth: Cloth = Cloth(:steady), finished: List<Cloth> = [] }

pub Chest is Json

// A cloth that isn't finished is thrown away.
pub fn Chest.start_cloth(edit self) {
  claim @cloth == Cloth(old @cloth.pace)
  claim if (old @cloth).is_finished() {
    @finished.first() == some(old @cloth)
  } else {
    @finished == old @finished
  }

  if @cloth.is_finished() {
    @finished.insert(0, @cloth)
    @finished.truncate(max_finished)
  }

  @cloth = Cloth(@cloth.pace)
}
