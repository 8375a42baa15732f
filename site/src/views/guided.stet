// The marks that show how a strip is made, and the same in words for a screen reader.
import icons { Icon }
import ../rules/dye { Dye, spell }
import ../rules/placed { PlacedStep }
import ./block { Block }
import ./frame { Frame }
import ./words { describe_hint }

// `name` is what a screen reader calls the strip.
pub view GuidedStrip(name: Str, blocks: [Dye], guide: [PlacedStep], ...div) {
  <div ...>
    <Frame places={blocks.size} role="img" aria-label="{name}: {spell(blocks)}">
      for i, dye in blocks key i { <Block dye={dye}/> }
      view below() {
        <div class="guide">
          for hint in guide key hint.start { <HintRow hint={hint} blocks={blocks}/> }
        </div>
      }
    </Frame>
    <ol class="guide-words sr-only" aria-label="Guide">
      for hint in guide key hint.start { <li>{describe_hint(hint, blocks)}</li> }
    </ol>
  </div>
}

// The loom's bracket under the group, and a striped bar under each copy of it.
view HintRow(hint: PlacedStep, blocks: [Dye]) {
  size = hint.step.group_size()

  <div class="hint">
    <span class="group" style.--first={hint.group_start() + 1} style.--size={size}></span>
    for copy_number in 0..hint.step.size() / size {
      <span
        class="copy"
        style.--first={hint.start + copy_number * size + 1}
        style.--size={size}
      ></span>
    }
    <div class="caption" style.--middle={50 * (hint.start + hint.end()) / blocks.size}>
      <span class="label"><Label hint={hint} blocks={blocks}/></span>
    </div>
  </div>
}

// The words and icons are those of the loom's buttons.
view Label(hint: PlacedStep, blocks: [Dye]) {
  match hint.step {
    :block(_) => {}
    :repeat(_, times) => {
      <Icon name={icons.repeat}/>
      if times == 1 { "Repeat" } else { "Repeat ×{times}" }
    }
    :reverse(_) => {
      <Icon name={icons.arrow_left_right}/>"Reverse"
    }
    :recolor(_, one, other) => {
      group = blocks[hint.group_start()..hint.start]
      (from, to) = if group.has(one) { (one, other) } else { (other, one) }
      <Icon name={icons.palette}/>"Recolor"
      <NamedDye dye={from}/>
      if group.has(to) { " ↔" } else { " →" }
      <NamedDye dye={to}/>
    }
  }
}

view NamedDye(dye: Dye) {
  <span class="named"><span class="dye"><Block dye={dye}/></span>" {dye.name}"</span>
}
