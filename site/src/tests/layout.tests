// Every screen fits its window. The scripts in test/ also try large fonts and contrast themes.
import test_tabs { BrowserTab, css, open_tab, wait }
import ../rules/letters { strip }
import ../rules/sample { sample_cloth }
import ./helpers/player { carry, hand_in, lay, look_back }
import ./helpers/saved { open_with }

with test_tabs

test "the longest strip fits a phone at every stage" {
  set_time_limit(120s)
  tab = open_with(sample_cloth(:nine, 6))
  tab.resize(360, 740)
  expect not tab.overflows_horizontally(css(".framed .panel"))
  lay(tab, carry(tab) + strip("RR"))
  expect not tab.overflows_horizontally(css(".framed .panel"))
  hand_in(tab)
  expect not tab.overflows_horizontally(css(".framed .panel"))
  expect not tab.overflows_horizontally(css("html"))
}

test "Redo is all in sight on a phone 320 px wide" {
  set_time_limit(120s)
  tab = open_tab("/")
  tab.resize(320, 568)
  _ = carry(tab)
  (redo, panel) = (tab.bounding_box("Redo"), tab.bounding_box(css(".framed .panel")))
  expect redo.x + redo.width <= panel.x + panel.width
}

test "in a low window, the strip is in sight when its clock starts" {
  set_time_limit(120s)
  tab = open_tab("/")
  tab.resize(800, 340)
  tab.press("enter")
  wait(500ms)
  box = tab.bounding_box(css("#model .warp"))
  expect box.y >= 0.0 and box.y + box.height <= 340.0
}

// The page fits 240 px, and its styles change at each of the other widths.
fn narrowest_width() -> Int { each(240, 320, 400, 700, 860) }

fn is_cut_off(tab: BrowserTab) -> Bool { tab.overflows_horizontally(css("html, .panel")) }

test "no screen is cut off at the narrowest width of each layout" {
  set_time_limit(120s)
  tab = open_with(sample_cloth(:nine, 8), shelf: [sample_cloth(:nine, 9)])
  tab.resize(narrowest_width(), 740)
  expect not is_cut_off(tab)
  tab.click("Practice at the loom")
  expect not is_cut_off(tab)
  tab.click("Leave practice")
  tab.click("Uncover the strip")
  expect not is_cut_off(tab)
  wait(14s)
  lay(tab, strip("YGR"))
  expect not is_cut_off(tab)
  hand_in(tab)
  expect not is_cut_off(tab)
  tab.click("See your cloth")
  expect not is_cut_off(tab)
  tab.click("Weave another cloth")
  expect not is_cut_off(tab)
}

test "no screen of a paired cloth is cut off at the narrowest width of each layout" {
  set_time_limit(120s)
  tab = open_with(sample_cloth(:nine, 9), shelf: List.filled(2, sample_cloth(:paired, 8)))
  tab.resize(narrowest_width(), 740)
  panels = css("html, .panel, figure")
  expect not tab.overflows_horizontally(panels)
  tab.click("Weave a paired cloth")
  expect not tab.overflows_horizontally(panels)
  look_back(tab, 2)
  expect tab.is_visible(css("#pooled")) and not tab.overflows_horizontally(panels)
}
