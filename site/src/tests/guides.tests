// The guide that's drawn under a guided strip.
import test_tabs { BoundingBox, BrowserTab, css, role, wait }
import ../rules/dye { spell }
import ../rules/guide { guide_to }
import ../rules/letters { strip }
import ../rules/sample { sample_cloth }
import ./helpers/player { carry, drawn }
import ./helpers/saved { open_with, reload_without_strip }

with test_tabs

fn uncover_strip(number: Int) -> BrowserTab {
  tab = open_with(sample_cloth(:paired, number - 1))
  tab.click("Uncover the strip")
  tab
}

fn has_guide(tab: BrowserTab) -> Bool { tab.count(css(".guide, .hint, .guide-words")) > 0 }

test "strips 2, 3, 5 and 8 have a guide, and only until the player leaves" {
  number = each(1..9)
  tab = uncover_strip(number)
  expect has_guide(tab) == (number is 2 | 3 | 5 | 8)
  expect tab.screen().contains(" are blocks ") == (number is 2 | 3 | 5 | 8)
  expect tab.texts(role(:timer)) == ["10 seconds left"]
  wait(9s)
  expect tab.is_visible("Study the strip")
  wait(1s)
  expect tab.is_visible("Crossing the courtyard…") and not has_guide(tab)
  wait(3s)
  expect tab.is_visible("Weave it from memory") and not has_guide(tab)
}

test "a guide names each copy and its colors, and a screen reader gets it in words" {
  tab = uncover_strip(8)

  // A test's random numbers are the same on every run.
  model = strip("KGRW WRGK YW WYGKRW")
  expect tab.name_of(css("#model .frame")) == "The weaver's strip: {spell(model)}"
  expect drawn(tab, "#model .warp") == model
  expect tab.texts(css(".hint")) == ["Reverse", "Recolor gold ↔ red"]
  expect drawn(tab, ".hint:last-child .label") == strip("YR")
  expect tab.texts(css(".guide-words li")) == [
    "Blocks 5 to 8 are blocks 1 to 4 reversed",
    "Blocks 11 to 16 are blocks 5 to 10 with gold and red swapped",
  ]
}

test "the sample guide's words describe its marks" {
  tab = open_with(sample_cloth(:paired, 0))
  expect tab.screen().contains(
    "A solid red bracket marks a group, as it does at your loom, and a striped bar marks each copy of it."
  )
  expect tab.count(css("#sample .group")) == 3 and tab.count(css("#sample .copy")) == 4
}

test "after a guide, the loom is the same whichever strip was studied" {
  tab = open_with(sample_cloth(:paired, 2))
  first = carry(tab)
  (screen, blocks) = (tab.screen(), tab.count(css("[data-dye]")))
  reload_without_strip(tab)
  expect carry(tab) != first
  expect tab.screen() == screen and tab.count(css("[data-dye]")) == blocks
}

// The blocks whose middles are above a bracket.
fn above(bracket: BoundingBox, blocks: [BoundingBox]) -> List<Int> {
  var places = List<Int>()
  for place, block in blocks {
    if bracket.x < block.x + block.width / 2.0 < bracket.x + bracket.width { places.push(place) }
  }

  places
}

test "each mark is under just its own blocks, and no label is covered or cut off" {
  set_time_limit(120s)
  tab = uncover_strip(each(2, 3, 8))
  tab.resize(each(320, 1000), 740)
  guide = guide_to(drawn(tab, "#model .warp"))
  blocks = tab.bounding_boxes(css("#model .warp > *"))
  expect tab.count(css(".hint")) == guide.size
  for i, hint in guide {
    row = ".hint:nth-child({i + 1})"
    group = above(tab.bounding_box(css("{row} .group")), blocks)
    copies = tab.bounding_boxes(css("{row} .copy")).map(box => above(box, blocks))
    expect group == List.filled_by(hint.step.group_size(), n => hint.group_start() + n)
    expect copies.flat_map(it => it) == List.filled_by(hint.step.size(), n => hint.start + n)
    expect copies.all(it => it.size == group.size)
  }

  marks = tab.bounding_boxes(css(".group, .copy, .label"))
  for i, mark in marks { expect not marks[..i].any(other => other.overlaps(mark)) }
  expect not tab.overflows_horizontally(css("html, .panel, .guide"))
}

test "a recolored and then reversed strip has brackets under its groups, and bars under its copies" {
  set_time_limit(120s)
  tab = open_with(sample_cloth(:paired, 2), unfinished: ("YGRB YKRB BRKY BRGY", :studying(0)))
  blocks = tab.bounding_boxes(css("#model .warp > *"))
  expect tab.bounding_boxes(css(".group")).map(box => above(box, blocks))
    == [[0, 1, 2, 3], [0, 1, 2, 3, 4, 5, 6, 7]]
  expect tab.bounding_boxes(css(".copy")).map(box => above(box, blocks))
    == [[4, 5, 6, 7], [8, 9, 10, 11, 12, 13, 14, 15]]
}

test "a guided strip's blocks are as large as those of its plain partner" {
  set_time_limit(120s)
  width = each(320, 1000)
  var sizes = List<List<(F64, F64)>>()
  for number in each([1, 2], [3, 4]) {
    tab = uncover_strip(number)
    tab.resize(width, 740)
    sizes.push(tab.bounding_boxes(css("#model .warp > *")).map(it => (it.width, it.height)))
    tab.close()
  }

  expect sizes[0].size >= 12 and sizes[0] == sizes[1]
}

test "in a low window, the whole guide is in sight when its clock starts" {
  set_time_limit(120s)
  tab = open_with(sample_cloth(:paired, 7))
  tab.resize(800, 340)
  tab.press("enter")
  wait(500ms)
  (blocks, marks) = (tab.bounding_box(css("#model .warp")), tab.bounding_box(css(".guide")))
  expect blocks.y >= 0.0 and marks.y + marks.height <= 340.0
}
