// A loom's frame, seen from above, with the warp stretched between two beams.
import ../rules/dye { Dye, max_blocks, spell }
import ./block { Block }

// Each child takes one of its places. Blocks are the same size on every loom, if there's room.
// What's `below` the warp can line up with its places by the style --place-columns.
pub view Frame(places: Int, children: view(), below: view() = view() {}, ...div) {
  <div class="frame" style.--places={places} style.--most-places={max_blocks} ...>
    <div class="warp">children()</div>
    below()
  </div>
}

// The weaver's strip has this id, whether or not it's drawn with a guide.
pub const model_id = "model"

pub fn scroll_to_model() { Window.scroll_into_view(model_id) }

// With `spare` places after it, a model lines up with a loom that's drawn below.
pub view Model(blocks: [Dye], spare: Int = 0) {
  <Frame
    places={blocks.size + spare}
    id={model_id}
    role="img"
    aria-label="The weaver's strip: {spell(blocks)}"
  >
    for i, dye in blocks key i { <Block dye={dye}/> }
  </Frame>
}

// It's given no blocks, so the page has nothing under the cover to peek at.
pub view CoveredModel(length: Int, words: Str) {
  <Frame places={length}>
    <span class="strut"></span>
    <p class="cover">{words}</p>
  </Frame>
}
