// The loom that the player is sitting at, and its Undo.
import extra/undo
import ./game
import ./rules/dye { Dye }
import ./rules/loom { Loom }
import ./rules/step { Count, Step }

pub var history = undo.History<Loom>.new()
pub var is_choosing_dyes = false

pub live loom = game.loom

// The size of the group, if there is one and a copy of it would fit.
pub live copyable: Count? = if Count.of(@loom.group_size()) is some(size)
    and @loom.can_weave(:repeat(size, 1)) {
  size
} else {
  none
}

pub fn clear() {
  @history.clear()
  @is_choosing_dyes = false
}

fn change_loom(change: fn(edit Loom)) {
  var changed = copy @loom
  change(edit changed)
  game.set_loom(changed)
}

fn change_with_undo(change: fn(edit Loom)) { change_loom(it => @history.change(edit it, change)) }

fn weave(step: Step) { change_with_undo(it => it.weave(step)) }

pub fn lay(dye: Dye) { weave(:block(dye)) }

pub fn repeat_group() {
  if @copyable is some(group) { weave(:repeat(group, 1)) }
}

pub fn reverse_group() {
  if @copyable is some(group) { weave(:reverse(group)) }
}

pub fn choose_dyes() { @is_choosing_dyes = @copyable is not none }

pub fn stop_choosing_dyes() { @is_choosing_dyes = false }

pub fn recolor_group(from: Dye, to: Dye) {
  if @copyable is some(group) { weave(:recolor(group, from, to)) }
  stop_choosing_dyes()
}

pub fn start_group_at(index: Int) { change_loom(it => it.start_group_at(index)) }

pub fn grow_group(by_blocks: Int) { start_group_at(@loom.group_start - by_blocks) }

pub fn unpick() { change_with_undo(it => it.unpick()) }

pub fn go_back() { change_loom(it => @history.undo(edit it)) }

pub fn go_forward() { change_loom(it => @history.redo(edit it)) }
