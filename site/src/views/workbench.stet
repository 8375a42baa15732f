// The player's loom, and the buttons that weave on it.
import icons { Icon }
import widgets/dialog
import widgets/shortcuts
import ../bench
import ../keys
import ../rules/dye { Dye }
import ../rules/loom { spare_room }
import ../rules/step { Step }
import ./block { Block, Gap, Swatch }
import ./frame { Frame }
import ./notices { HintOrNotice }
import ./recolor { RecolorDialog }

pub view Workbench() {
  <Warp/>
  <div class="toolbar"><GroupSize/><Mending/></div>
  <div class="controls"><Dyes/><Copies/></div>
  if bench.is_choosing_dyes and bench.copyable is some(group) {
    <RecolorDialog woven={bench.loom.blocks} group={group}/>
  }
}

view Warp() {
  loom = bench.loom

  <Frame places={loom.room} id="loom" role="group" aria-label="Your loom">
    for place in 0..loom.room {
      if loom.blocks.get(place) is some(dye) {
        <button
          class="plain woven"
          class.grouped={place >= loom.group_start}
          class.first={place == loom.group_start}
          class.last={place == loom.blocks.size - 1}
          aria-label="Block {place + 1}, {dye.name}. Start the group here"
          on.click={bench.start_group_at(place)}
        >
          <span><Block dye={dye}/></span>
        </button>
      } else {
        <span class="place" class.spare={place >= loom.room - spare_room}><Gap/></span>
      }
    }
  </Frame>
}

view GroupSize() {
  size = bench.loom.group_size()

  <div class="row">
    <button
      class="icon"
      aria-label="Longer group"
      disabled={bench.loom.group_start == 0}
      on.click={bench.grow_group(1)}
    >
      <Icon name={icons.chevron_left}/>
    </button>
    <button
      class="icon"
      aria-label="Shorter group"
      disabled={size <= 1}
      on.click={bench.grow_group(-1)}
    >
      <Icon name={icons.chevron_right}/>
    </button>
    <p id="group" class="muted" role="status">
      if size == 0 {
        <HintOrNotice hint="Lay a block to begin."/>
      } else {
        <strong>"Group of {size}. "</strong>
        if bench.copyable is none {
          <HintOrNotice hint="There's no room to copy it."/>
        } else {
          <HintOrNotice hint="Pick a block to start it there."/>
        }
      }
    </p>
  </div>
}

view Mending() {
  <div class="row">
    <button class="ghost" disabled={bench.loom.blocks.is_empty()} on.click={bench.unpick()}>
      <Icon name={icons.scissors}/>"Unpick one"
    </button>
    <button class="ghost" disabled={not bench.history.can_undo()} on.click={bench.go_back()}>
      <Icon name={icons.undo_2}/>"Undo"
    </button>
    <button class="ghost" disabled={not bench.history.can_redo()} on.click={bench.go_forward()}>
      <Icon name={icons.redo_2}/>"Redo"
    </button>
    <KeyHelp/>
  </div>
}

view Dyes() {
  <div class="tiles dyes" role="group" aria-label="Lay a block">
    for dye in Dye.all {
      <button
        class="tile"
        disabled={not bench.loom.can_weave(:block(dye))}
        on.click={bench.lay(dye)}
      >
        <span class="sample"><Block dye={dye}/></span>
        {dye.label}
      </button>
    }
  </div>
}

// Repeat and Reverse show the blocks that they would add.
view Copies() {
  woven = bench.loom.blocks

  <div class="tiles copies" role="group" aria-label="Copy the group">
    <button
      class="tile"
      id="repeat"
      disabled={bench.copyable is none}
      on.click={bench.repeat_group()}
    >
      <Swatch
        blocks={bench.copyable.map(group => Step.repeat(group, 1).blocks_after(woven)) else []}
      />
      <span class="name"><Icon name={icons.repeat}/>"Repeat"</span>
    </button>
    <button
      class="tile"
      id="reverse"
      disabled={bench.copyable is none}
      on.click={bench.reverse_group()}
    >
      <Swatch
        blocks={bench.copyable.map(group => Step.reverse(group).blocks_after(woven)) else []}
      />
      <span class="name"><Icon name={icons.arrow_left_right}/>"Reverse"</span>
    </button>
    <button
      class="tile"
      aria-label="Recolor"
      disabled={bench.copyable is none}
      on.click={bench.choose_dyes()}
    >
      <small>"Choose a color…"</small>
      <span class="name"><Icon name={icons.palette}/>"Recolor"</span>
    </button>
  </div>
}

view KeyHelp() {
  var is_open = false

  <button class="ghost wide-only" on.click={@is_open = true}>
    <Icon name={icons.keyboard}/>"Keys"
  </button>
  if @is_open {
    <dialog.Dialog aria-label="Keys at the loom" on.close={@is_open = false}>
      <div class="stack">
        <h2>"Keys at the loom"</h2>
        <shortcuts.Sheet commands={keys.commands}/>
        <button on.click={@is_open = false}>"Close"</button>
      </div>
    </dialog.Dialog>
  }
}
