// Draws a woven block. Each dye has a figure of its own, so nobody has to go by color alone.
import ../rules/dye { Dye }

// These are in threads. They're odd, so that a figure has a middle.
pub const block_width = 15
pub const block_height = 21

pub table ground_color(dye: Dye) -> Literal {
  :gold  => "#f7b916"
  :green => "#138a43"
  :red   => "#d0281c"
  :blue  => "#1f4fc4"
  :black => "#1c1917"
  :white => "#fffdf6"
}

table figure_color(dye: Dye) -> Literal {
  :gold  => "#b4500c"
  :green => "#d5e36a"
  :red   => "#ffb257"
  :blue  => "#9cc8ff"
  :black => "#d9b45e"
  :white => "#a18fb0"
}

// Threads are counted out from the middle, so a reversed group is a true mirror image.
fn is_in_figure(dye: Dye, across: Int, up: Int) -> Bool {
  match dye {
    :gold => across % 4 == 0 and up <= 8
    :green => across + up == 6 or across + up <= 2 or across + up == 14
    :red => across <= 6 and (up + (across % 6 - 3).abs()) % 6 == 4
    :blue => across <= 4 and up <= 7 and ((across + 1) / 3 + (up + 1) / 3) % 2 == 1
    :black => across <= 5 and (up == across or up == across + 3)
    :white => max(across, up - 3) is 1 | 5
  }
}

fn figure_path(dye: Dye) -> Text {
  var path = ""
  for y in 0..block_height {
    for x in 0..block_width {
      (across, up) = ((x - block_width / 2).abs(), (y - block_height / 2).abs())
      if is_in_figure(dye, across, up) { path.add("M{x} {y}h1v1h-1z") }
    }
  }

  path
}

const figures: List<Text> = Dye.all.map(figure_path)
const weft_lines = List.filled_by(block_width, x => "M{x} 0v{block_height}").join("")
const warp_lines = List.filled_by(block_height, y => "M0 {y}h{block_width}").join("")

// A block within a larger drawing, with its corner at the origin.
pub view Weft(dye: Dye) {
  <rect width={block_width} height={block_height} fill={ground_color(dye)}/>
  <path d={figures[Int(dye)]} fill={figure_color(dye)}/>
  <path d={weft_lines} stroke="#000" stroke-opacity="0.14" stroke-width="0.22"/>
  <path d={warp_lines} stroke="#fff" stroke-opacity="0.1" stroke-width="0.2"/>
  <rect
    width={block_width}
    height={block_height}
    fill="none"
    stroke={if dye == :black { "#fff5" } else { "#0007" }}
    stroke-width="0.5"
  />
}

pub view Block(dye: Dye) {
  <svg
    class="block"
    data-dye={dye.name}
    viewBox="0 0 {block_width} {block_height}"
    preserveAspectRatio="none"
    aria-hidden="true"
  >
    <Weft dye={dye}/>
  </svg>
}

// The bare threads where a block would be.
pub view Gap() {
  <span class="gap"></span>
}

// A few small blocks in a row.
pub view Swatch(blocks: [Dye]) {
  <span class="swatch">
    for i, dye in blocks key i { <Block dye={dye}/> }
  </span>
}
