// What the page says never gets in the way of the strip or the loom.
import json
import test_tabs { BoundingBox, BrowserTab, css, open_tab, role, wait }
import ./player { carry, has_picked_up, lay }
import ./rules/cloth { Cloth }
import ./rules/letters { strip }
import ./rules/sample { cloth_of, exact_pairs, sample_attempts, saved_unfinished }

with test_tabs

const picked_up = "Picked up where you left off."
const strip_and_guide = "#model .warp > *, #model .group, #model .copy, #model .label"
const loom_and_buttons = "#loom, .panel button"

fn are_in_sight(boxes: [BoundingBox], height: Int) -> Bool {
  boxes.all(box => box.y >= 0.0 and box.y + box.height <= F64(height))
}

fn boxes_of(tab: BrowserTab, words: Str) -> List<BoundingBox> {
  tab.bounding_boxes(css("body *", text: words))
}

fn lie_over(notices: [BoundingBox], parts: [BoundingBox]) -> Bool {
  notices.any(notice => parts.any(part => notice.overlaps(part)))
}

test "on a phone held sideways, picking a strip up hides none of it or its guide" {
  set_time_limit(120s)
  (width, height, cloth, model, parts) = each<(Int, Int, Cloth, Str, Int)>(
    (844, 340, cloth_of(exact_pairs()[..2], pace: :quick), "YGRB YKRB BRKY BRGY", 22),
    (667, 320, cloth_of(exact_pairs()[..2], pace: :quick), "YGRB YKRB BRKY BRGY", 22),
    (667, 320, cloth_of(sample_attempts()[..3], pace: :quick), "GYRB BRYG GYRB", 12),
  )
  tab = open_tab("/")
  tab.resize(width, height)
  tab.store(:local, "chest", json.fill(`{"cloth":?}`, cloth))
  tab.reload()

  // A reload puts the page back where it was scrolled to, which may or may not be the strip.
  if each(true, false) { tab.click("Uncover the strip") }
  tab.store(:local, "unfinished", saved_unfinished(cloth, model, :studying(0)), is_heard: false)
  tab.reload()
  wait(500ms)
  (notice, studied) = (boxes_of(tab, picked_up), tab.bounding_boxes(css(strip_and_guide)))
  expect studied.size == parts and not lie_over(notice, studied)
  expect are_in_sight(notice + studied, height)
  expect tab.texts(role(:timer)) == ["4 seconds left"]
  wait(3s)
  expect tab.is_visible("Study the strip")
  wait(1s)
  expect tab.is_visible("Crossing the courtyard…")
}

test "on an upright phone, picking a strip up neither covers the loom's buttons nor moves them" {
  set_time_limit(120s)
  tab = open_tab("/")
  tab.resize(393, 700)
  _ = carry(tab)
  lay(tab, strip("GYR"))
  tab.reload()
  (notice, parts) = (boxes_of(tab, picked_up), tab.bounding_boxes(css(loom_and_buttons)))
  expect are_in_sight(notice + parts, 700) and not lie_over(notice, parts)
  wait(10s)
  expect not has_picked_up(tab) and tab.bounding_boxes(css(loom_and_buttons)) == parts
}
