// The keyboard's way to weave.
import widgets/shortcuts { Command }
import ./bench
import ./game
import ./rules/dye { Dye }

pub type Move =
  | lay(Dye)
  | repeat
  | reverse
  | recolor
  | grow_group(Int)
  | unpick
  | undo
  | redo
  | finish

const loom_commands: List<Command<Move>> = Dye.all.map(lay_command) + [
  Command { id: Move.repeat, label: "Repeat", keys: "r" },
  Command { id: Move.reverse, label: "Reverse", keys: "v" },
  Command { id: Move.recolor, label: "Recolor", keys: "c" },
  Command { id: Move.grow_group(1), label: "Longer group", keys: "left" },
  Command { id: Move.grow_group(-1), label: "Shorter group", keys: "right" },
  Command { id: Move.unpick, label: "Unpick one", keys: "backspace" },
  Command { id: Move.undo, label: "Undo", keys: "mod+z" },
  Command { id: Move.redo, label: "Redo", keys: "mod+shift+z" },
]

fn lay_command(dye: Dye) -> Command<Move> {
  Command { id: :lay(dye), label: "Lay {dye.name}", keys: "{Int(dye) + 1}" }
}

// Keys work only at the loom, or a strip could be typed in while it's still in sight.
pub live commands: List<Command<Move>> = match game.stage {
  :weaving(_) => loom_commands + [Command { id: Move.finish, label: "Finish the strip", keys: "f" }]
  :practicing(_) => loom_commands
  else => []
}

pub fn make(move: Move) {
  match move {
    :lay(dye) => bench.lay(dye)
    :repeat => bench.repeat_group()
    :reverse => bench.reverse_group()
    :recolor => bench.choose_dyes()
    :grow_group(blocks) => bench.grow_group(blocks)
    :unpick => bench.unpick()
    :undo => bench.go_back()
    :redo => bench.go_forward()
    :finish => game.finish()
  }
}
