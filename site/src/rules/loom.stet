// The player's loom. It keeps the blocks, and no record of the steps that made them.
import json { Json }
import ./dye { Strip }
import ./step { Count, Step }

// A loom has room to spare, so that a block too many needn't push a right one off the end.
pub const spare_room = 2

// The group runs from `group_start` to the last block.
pub type Loom {
  pub readonly room: Count,
  pub readonly blocks: Strip,
  pub readonly group_start: Int,
}
  claim @blocks.size <= @room
  claim @group_start == 0 or 0 < @group_start < @blocks.size
  claim every method { @room == old @room }

pub Loom is Json

pub fn Loom.new(model_length: Int) -> Loom {
  claim result.blocks.is_empty() and result.room == model_length + 2

  Loom { room: model_length + spare_room, blocks: [], group_start: 0 }
}

pub fn Loom.group_size(self) -> Int { @blocks.size - @group_start }

pub fn Loom.can_weave(self, step: Step) -> Bool {
  spec has_group = step.group_size() <= @blocks.size
  claim result == (has_group and (@blocks + step.blocks_after(@blocks)).size <= @room)

  step.group_size() <= @blocks.size and @blocks.size + step.size() <= @room
}

pub fn Loom.weave(edit self, step: Step) {
  claim if (old self).can_weave(step) {
    @blocks == old @blocks + step.blocks_after(old @blocks)
  } else {
    identical(self, old self)
  }

  if not @can_weave(step) { return }

  @blocks += step.blocks_after(@blocks)

  // The group usually grows with the strip, but pressing Repeat again should add one more copy.
  if step is :repeat(group, _) { @group_start = @blocks.size - group }
}

pub fn Loom.unpick(edit self) {
  claim @blocks == (old @blocks)[..max(old @blocks.size - 1, 0)]

  _ = @blocks.pop()
  if @group_start >= @blocks.size { @group_start = 0 }
}

// Does nothing if there's no such block.
pub fn Loom.start_group_at(edit self, index: Int) {
  claim @blocks == old @blocks

  if 0 <= index < @blocks.size { @group_start = index }
}
