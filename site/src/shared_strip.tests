// All of a browser's tabs share one unfinished strip.
import random
import test_tabs { BrowserTab, css, open_tab, role, wait }
import ./rules/cloth { Cloth }
import ./rules/dye { Dye }
import ./rules/letters { strip }
import ./rules/sample { loom_of, sample_cloth, saved_chest, saved_unfinished }
import ./tests/helpers/player { carry, drawn, hand_in, lay, on_loom }
import ./tests/helpers/said { notices, says }
import ./tests/helpers/saved { open_with, overwrite, saved_text }

with test_tabs

fn has_nothing_to_pick_up(tab: BrowserTab) -> Bool {
  tab.is_visible("Strip 1 of 9")
    and tab.is_visible("Ready when you are")
    and notices(tab).is_empty()
}

test "a strip that's set aside doesn't come back with its pace or its kind" {
  set_time_limit(120s)
  (first, second) = (open_tab("/"), open_tab("/"))
  _ = carry(first)
  lay(first, strip("YGR"))
  (change, change_back) = each(("5 seconds", "10 seconds"), ("Paired cloth", "Cloth of nine"))
  is_open = each(true, false)
  if not is_open { first.close() }
  second.click(change)
  wait(100ms)
  if is_open { expect says(first, :set_aside) }
  second.click(change_back)
  second.reload()
  if is_open { first.reload() }
  expect has_nothing_to_pick_up(second)
  expect has_nothing_to_pick_up(if is_open { first } else { open_tab("/") })
}

test "a strip goes with the cloth that another tab discards" {
  set_time_limit(120s)
  (first, second) = (open_with(sample_cloth(:nine, 3)), open_tab("/"))
  _ = carry(first)
  is_open = each(true, false)
  if not is_open { first.close() }
  second.click("Start over")
  second.click("Discard the cloth")
  wait(100ms)
  if is_open { expect says(first, :set_aside) }
  expect has_nothing_to_pick_up(open_tab("/"))
}

test "another tab gets the same loom and no second look, and then each follows the other" {
  (first, second) = (open_tab("/"), open_tab("/"))
  model = carry(first)
  lay(first, strip("YG"))
  second.click("Uncover the strip")
  expect says(second, :picked_up) and second.count(css("#model")) == 0
  lay(second, strip("R"))
  wait(100ms)
  expect on_loom(first) == strip("YGR") and first.is_disabled("Undo")
  lay(first, strip("B"))
  wait(100ms)
  hand_in(second)
  expect drawn(second, "#wanted") == model and drawn(second, "#woven") == strip("YGRB")
  wait(100ms)
  expect first.is_visible("Strip 2 of 9")
}

test "two tabs that study at once share one clock" {
  first = open_tab("/")
  first.click("Uncover the strip")
  wait(2500ms)
  second = open_tab("/")
  expect drawn(second, "#model .warp") == drawn(first, "#model .warp")
  wait(4200ms)
  expect first.texts(role(:timer)) + second.texts(role(:timer)) == List.filled(2, "3 seconds left")
  wait(3s)
  expect first.is_visible("Crossing the courtyard…") and second.count(css("#model")) == 0
}

test "a strip can't stay in sight in one tab while it's woven in another" {
  (first, second) = (open_tab("/"), open_tab("/"))
  first.click("No clock")
  first.click("Uncover the strip")
  second.click("Uncover the strip")
  expect second.is_visible("Study the strip")
  second.click("Cross the courtyard")
  wait(100ms)
  expect first.count(css("#model")) == 0
}

test "a tab that hasn't heard of the kept strip doesn't replace it" {
  tab = open_tab("/")
  cloth = sample_cloth(:nine, each(0, 1))
  model = if cloth.strips.is_empty() { "YGGY YGGY" } else { "RBKB RBKB RBKB RBKB" }
  kept = saved_unfinished(cloth, model, :crossing)
  overwrite(tab, :chest, saved_chest(cloth), is_heard: false)
  overwrite(tab, :unfinished, kept, is_heard: false)
  tab.click("Uncover the strip")
  expect saved_text(tab, :unfinished) == kept
  expect tab.is_visible(
    if cloth.strips.is_empty() { "Crossing the courtyard…" } else { "Strip 2 of 9" }
  )
}

test "a tab that hasn't heard that its strip was set aside can't keep it or sew it on" {
  tab = open_tab("/")
  _ = carry(tab)
  button = each("Gold", "No, I went block by block")
  if button != "Gold" { tab.click("Finish the strip") }

  // The pace was changed and changed back, and then perhaps a new strip was uncovered.
  newer = saved_unfinished(Cloth(:steady), "YGGY YGGY", :weaving(loom_of(8, "")))
  kept: Text = each<Text>("null", newer)
  overwrite(tab, :unfinished, kept, is_heard: false)
  tab.click(button)
  expect says(tab, :set_aside) and tab.is_visible("Strip 1 of 9")
  expect saved_text(tab, :unfinished) == kept and saved_text(tab, :chest) is none
}

type Move = reload | wait | uncover | lay | undo | hand_in

// Does nothing if the tab isn't at a stage for this move.
fn make(tab: BrowserTab, move: Move) {
  is_at_loom = tab.is_visible("Weave it from memory")
  match move {
    :reload => tab.reload()
    :wait => wait(7s)
    :uncover => if tab.is_visible("Uncover the strip") { tab.click("Uncover the strip") }
    :lay => if is_at_loom and tab.is_enabled("Gold") { tab.click("Gold") }
    :undo => if is_at_loom and tab.is_enabled("Undo") { tab.click("Undo") }
    :hand_in => if is_at_loom { hand_in(tab) }
  }

  wait(10ms)
}

test "however two tabs take turns, a place has one strip and one loom, and is sewn once" {
  set_time_limit(120s)
  var rng = random.new(each(0..4))
  tabs = [open_tab("/"), open_tab("/")]
  var model: List<Dye> = [], woven = 0, sewn = 0
  for _ in 0..60 {
    (tab, move) = (tabs[rng.below(2)], Move.all[rng.below(Move.all.size)])
    was_at_loom = tab.is_visible("Weave it from memory")
    make(tab, move)
    if was_at_loom and move is :lay | :undo { woven = on_loom(tab).size }
    if was_at_loom and move == :hand_in {
      expect drawn(tab, "#wanted") == model and drawn(tab, "#woven").size == woven
      (model, woven, sewn) = ([], 0, sewn + 1)
    }

    for seen in tabs {
      expect seen.count(css("#courtyard .band")) == sewn
      if seen.is_visible("Weave it from memory") { expect on_loom(seen).size == woven }
      if seen.is_visible("Study the strip") {
        if model.is_empty() { model = drawn(seen, "#model .warp") }
        expect drawn(seen, "#model .warp") == model and woven == 0
      }
    }
  }

  expect sewn > 0
}
