// One strip of the cloth: the blocks that were carried, on a striped ground that makes all the
// strips the same length. A block that was lost leaves bare threads.
import ../rules/cloth { Cloth }
import ../rules/compare { Mark }
import ../rules/dye { Dye, max_blocks }
import ./block { Weft, block_height, block_width, ground_color }

pub const band_length = max_blocks * block_width

pub view Bands(cloth: Cloth) {
  for row, attempt in cloth.strips key row {
    <g transform="translate(0 {row * block_height})"><Band marks={attempt.score().marks}/></g>
  }
}

pub view Band(marks: [Mark]) {
  model = marks.filter_map(Mark.wanted)
  margin = (band_length - model.size * block_width) / 2

  <Ground model={model}/>
  <g class="band">
    for i, mark in marks.filter(mark => mark is not :extra(_)) key i {
      <g transform="translate({margin + i * block_width})">
        if mark is :kept(dye) { <g data-dye={dye.name}><Weft dye={dye}/></g> } else { <Hole/> }
      </g>
    }
  </g>
  <Seams/>
  for i, (x, y) in knot_places(marks) key i { <Knot x={margin + x} y={y}/> }
}

// Where each extra block is marked, measured from the top left corner of the strip's first block.
// Those that fall between the same two blocks go one under another.
fn knot_places(marks: [Mark]) -> List<(Int, F64)> {
  var extras_at = Map<Int, Int>(), x = 0
  for mark in marks {
    if mark is :extra(_) { extras_at.get_or_insert(x, 0) += 1 } else { x += block_width }
  }

  var places = List<(Int, F64)>()
  for seam, count in extras_at {
    for row in 0..count {
      places.push((seam, (F64(row) + 0.5) * F64(block_height) / F64(count)))
    }
  }

  places
}

view Ground(model: [Dye]) {
  <rect width={band_length} height={block_height} fill="#4d1519"/>
  for i, dye in model[..min(2, model.size)] key i {
    <path
      d="M0 {3 + i * 5}h{band_length}M0 {block_height - 3 - i * 5}h{band_length}"
      stroke={ground_color(dye)}
      stroke-width="1.4"
    />
  }
}

view Seams() {
  edges = "M0 0h{band_length}M0 {block_height}h{band_length}"

  <path d={edges} stroke="#350d10" stroke-width="1.8"/>
  <path d={edges} stroke="#e9c98a" stroke-width="0.45" stroke-dasharray="1.5"/>
}

const bare_threads = List.filled_by(7, i => "M0 {i * 3 + 1}.5h{block_width}").join("")

view Hole() {
  <rect class="hole" width={block_width} height={block_height} fill="#cbb893"/>
  <path d={bare_threads} stroke="#a08a60" stroke-width="0.5"/>
}

// Marks where an extra block was woven in.
view Knot(x: Int, y: F64) {
  <g class="knot" transform="translate({x} {y})" stroke="#4d1519" stroke-width="0.8">
    <circle r="3.4" fill="#f6ead2"/>
    <path d="M-1.8 0h3.6M0-1.8v3.6"/>
  </g>
}
