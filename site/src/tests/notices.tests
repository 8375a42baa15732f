// Where notices go and how long they stay. None gets in the way of the strip or the loom.
import test_tabs { BoundingBox, BrowserTab, css, open_tab, role, wait }
import ../rules/cloth { Cloth }
import ../rules/letters { strip }
import ../rules/sample { sample_cloth, saved_unfinished }
import ./helpers/player { carry, lay, walk_to_loom }
import ./helpers/said { Said, notices, says }
import ./helpers/saved { open_with, open_with_text, overwrite, unread_chest }

with test_tabs

const strip_and_guide = "#model .warp > *, #model .group, #model .copy, #model .label"
const loom_and_buttons = "#loom, .panel button"

fn are_in_sight(boxes: [BoundingBox], height: Int) -> Bool {
  boxes.all(box => box.y >= 0.0 and box.y + box.height <= F64(height))
}

fn boxes_of(tab: BrowserTab, said: Said) -> List<BoundingBox> {
  tab.bounding_boxes(css("body :not(:has(*))", text: said.words))
}

fn lie_over(boxes: [BoundingBox], parts: [BoundingBox]) -> Bool {
  boxes.any(box => parts.any(part => box.overlaps(part)))
}

test "on a phone held sideways, picking a strip up hides none of it or its guide" {
  set_time_limit(120s)
  (width, height, cloth, model, parts) = each<(Int, Int, Cloth, Str, Int)>(
    (844, 340, sample_cloth(:paired, 2, pace: :quick), "YGRB YKRB BRKY BRGY", 22),
    (667, 320, sample_cloth(:paired, 2, pace: :quick), "YGRB YKRB BRKY BRGY", 22),
    (667, 320, sample_cloth(:nine, 3, pace: :quick), "GYRB BRYG GYRB", 12),
  )
  tab = open_with(cloth)
  tab.resize(width, height)
  tab.reload()

  // A reload puts the page back where it was scrolled to, which may or may not be the strip.
  if each(true, false) { tab.click("Uncover the strip") }
  overwrite(tab, :unfinished, saved_unfinished(cloth, model, :studying(0)), is_heard: false)
  tab.reload()
  wait(500ms)
  (notice, studied) = (boxes_of(tab, :picked_up), tab.bounding_boxes(css(strip_and_guide)))
  expect studied.size == parts and not lie_over(notice, studied)
  expect are_in_sight(notice + studied, height)
  expect tab.texts(role(:timer)) == ["4 seconds left"]
  wait(3s)
  expect tab.is_visible("Study the strip")
  wait(1s)
  expect tab.is_visible("Crossing the courtyard…")
}

test "on an upright phone, picking a strip up neither covers the loom's buttons nor moves them" {
  set_time_limit(120s)
  tab = open_tab("/")
  tab.resize(393, 700)
  _ = carry(tab)
  lay(tab, strip("GYR"))
  tab.reload()
  (notice, parts) = (boxes_of(tab, :picked_up), tab.bounding_boxes(css(loom_and_buttons)))
  expect are_in_sight(notice + parts, 700) and not lie_over(notice, parts)
  wait(10s)
  expect not says(tab, :picked_up) and tab.bounding_boxes(css(loom_and_buttons)) == parts
}

// Starts with strip 1 covered, and ends as it's studied, just after the page has said something.
fn study_after(tab: BrowserTab, said: Said) {
  match said {
    :picked_up => {
      tab.click("Uncover the strip")
      tab.reload()
    }
    :set_aside => {
      tab.click("Uncover the strip")
      overwrite(tab, :unfinished, "null")
    }
    :dropped => {
      overwrite(tab, :unfinished, "\{")
      tab.reload()
    }
    :unreadable => {
      tab.click("Uncover the strip")
      overwrite(tab, :chest, "\{")
      tab.reload()
    }
    :unsaved => {
      tab.set_storage_full(true)
      tab.click("Uncover the strip")
    }
    :handed_in | :cloth_kept => panic("that takes a second tab")
  }

  wait(100ms)
  expect says(tab, said)
  if tab.is_visible("Uncover the strip") { tab.click("Uncover the strip") }
  wait(100ms)
}

// Where these are on the page, however far it's scrolled.
fn layout(tab: BrowserTab, parts: Str) -> List<BoundingBox> {
  top = tab.bounding_box(css("main")).y
  tab.bounding_boxes(css(parts)).map(box => BoundingBox { ..box, y: box.y - top })
}

fn is_clear(tab: BrowserTab, parts: Str, undisturbed: [BoundingBox]) -> Bool {
  covered = notices(tab).flat_map(said => boxes_of(tab, said))
  layout(tab, parts) == undisturbed and not lie_over(covered, tab.bounding_boxes(css(parts)))
}

test "whatever the page says, the strip and the loom are uncovered, and just where they'd be" {
  set_time_limit(120s)
  (width, height) = each((844, 340), (667, 320), (393, 700), (240, 480))
  said = each<Said>(:picked_up, :set_aside, :dropped, :unsaved, :unreadable)
  (quiet, tab) = (open_tab("/", browser: "quiet"), open_tab("/"))
  quiet.resize(width, height)
  quiet.click("Uncover the strip")
  in_study = layout(quiet, "#model, .panel button")
  walk_to_loom(quiet)
  at_loom = layout(quiet, loom_and_buttons)

  tab.resize(width, height)
  study_after(tab, said)
  expect is_clear(tab, "#model, .panel button", in_study)
  expect are_in_sight(tab.bounding_boxes(css(strip_and_guide)), height)
  walk_to_loom(tab)
  if said == :picked_up { tab.reload() }
  expect is_clear(tab, loom_and_buttons, at_loom)
  wait(10s)
  expect is_clear(tab, loom_and_buttons, at_loom)
}

test "the notice of picking a strip up gives its place back to the hint after five seconds" {
  tab = open_tab("/")
  _ = carry(tab)
  lay(tab, strip("GYR"))
  tab.reload()
  wait(4500ms)
  expect tab.texts(css("#group")) == ["Group of 3. {Said.picked_up.words}"]
  wait(1s)
  expect tab.texts(css("#group")) == ["Group of 3. Pick a block to start it there."]
}

test "a warning comes before news, and outlasts it below the loom in practice" {
  set_time_limit(120s)
  tab = open_with_text("\{", unfinished: "\{")
  expect notices(tab) == [:unreadable, :dropped]
  tab.click("Practice at the loom")
  expect notices(tab) == [:unreadable]
  warning = boxes_of(tab, :unreadable)[0]
  expect tab.bounding_boxes(css(loom_and_buttons)).all(box => box.y + box.height <= warning.y)
  tab.click("Leave practice")
  tab.click("No clock")
  expect notices(tab).is_empty() and unread_chest(tab) == "\{"
}
