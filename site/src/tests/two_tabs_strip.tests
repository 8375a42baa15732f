// All of a browser's tabs share one unfinished strip, and any of them can hand it in.
import random
import test_tabs { BrowserTab, becomes_true, css, open_tab, role, wait }
import ../rules/dye { Dye }
import ../rules/letters { strip }
import ../rules/sample { loom_of, sample_cloth, saved_chest, saved_unfinished }
import ./helpers/player { carry, drawn, hand_in, lay, look_back, on_loom }
import ./helpers/said { Said, notices, says }
import ./helpers/saved { open_beside, open_with, overwrite, saved_text, take_turn }

with test_tabs

test "another tab gets the same loom and no second look, and then each follows the other" {
  (first, second) = (open_tab("/"), open_tab("/"))
  model = carry(first)
  lay(first, strip("YG"))
  second.click("Uncover the strip")
  expect says(second, :picked_up) and second.count(css("#model")) == 0
  lay(second, strip("R"))
  wait(100ms)
  expect on_loom(first) == strip("YGR") and first.is_disabled("Undo")
  lay(first, strip("B"))
  wait(100ms)
  hand_in(second)
  expect drawn(second, "#wanted") == model and drawn(second, "#woven") == strip("YGRB")
  wait(100ms)
  expect first.is_visible("Strip 2 of 9")
}

test "two tabs that study at once share one clock" {
  first = open_tab("/")
  first.click("Uncover the strip")
  wait(2500ms)
  second = open_tab("/")
  expect drawn(second, "#model .warp") == drawn(first, "#model .warp")
  wait(4200ms)
  expect first.texts(role(:timer)) + second.texts(role(:timer)) == List.filled(2, "3 seconds left")
  wait(3s)
  expect first.is_visible("Crossing the courtyard…") and second.count(css("#model")) == 0
}

test "a strip can't stay in sight in one tab while it's woven in another" {
  (first, second) = (open_tab("/"), open_tab("/"))
  first.click("No clock")
  first.click("Uncover the strip")
  second.click("Uncover the strip")
  expect second.is_visible("Study the strip")
  second.click("Cross the courtyard")
  wait(100ms)
  expect first.count(css("#model")) == 0
}

test "a tab that hasn't heard of the kept strip doesn't replace it" {
  tab = open_tab("/")
  cloth = sample_cloth(:nine, each(0, 1))
  model = if cloth.strips.is_empty() { "YGGY YGGY" } else { "RBKB RBKB RBKB RBKB" }
  kept = saved_unfinished(cloth, model, :crossing)
  overwrite(tab, :chest, saved_chest(cloth), is_heard: false)
  overwrite(tab, :unfinished, kept, is_heard: false)
  tab.click("Uncover the strip")
  expect saved_text(tab, :unfinished) == kept
  expect tab.is_visible(
    if cloth.strips.is_empty() { "Crossing the courtyard…" } else { "Strip 2 of 9" }
  )
}

type Move = reload | wait | uncover | lay | undo | hand_in

// Does nothing if the tab isn't at a stage for this move.
fn make(tab: BrowserTab, move: Move) {
  is_at_loom = tab.is_visible("Weave it from memory")
  match move {
    :reload => tab.reload()
    :wait => wait(7s)
    :uncover => if tab.is_visible("Uncover the strip") { tab.click("Uncover the strip") }
    :lay => if is_at_loom and tab.is_enabled("Gold") { tab.click("Gold") }
    :undo => if is_at_loom and tab.is_enabled("Undo") { tab.click("Undo") }
    :hand_in => if is_at_loom { hand_in(tab) }
  }

  wait(10ms)
}

test "however two tabs take turns, a place has one strip and one loom, and is sewn once" {
  set_time_limit(120s)
  var rng = random.new(each(0..4))
  tabs = [open_tab("/"), open_tab("/")]
  var model: List<Dye> = [], woven = 0, sewn = 0
  for _ in 0..60 {
    (tab, move) = (tabs[rng.below(2)], Move.all[rng.below(Move.all.size)])
    was_at_loom = tab.is_visible("Weave it from memory")
    make(tab, move)
    if was_at_loom and move is :lay | :undo { woven = on_loom(tab).size }
    if was_at_loom and move == :hand_in {
      expect drawn(tab, "#wanted") == model and drawn(tab, "#woven").size == woven
      (model, woven, sewn) = ([], 0, sewn + 1)
    }

    for seen in tabs {
      expect seen.count(css("#courtyard .band")) == sewn
      if seen.is_visible("Weave it from memory") { expect on_loom(seen).size == woven }
      if seen.is_visible("Study the strip") {
        if model.is_empty() { model = drawn(seen, "#model .warp") }
        expect drawn(seen, "#model .warp") == model and woven == 0
      }
    }
  }

  expect sewn > 0
}

test "when two tabs weave the same strip, only the first to finish sews it on" {
  (first, second) = (open_tab("/"), open_tab("/"))
  _ = carry(first)
  second.click("Uncover the strip")
  lay(second, strip("YG"))
  second.click(each("Finish the strip", "Recolor"))
  hand_in(first)
  expect becomes_true(1s, () => second.is_visible("Strip 2 of 9"))
  expect says(second, :handed_in)
  _ = carry(second)
  expect second.count(role(:dialog)) == 0
}

test "a tab says that its strip was handed in from another, and shows it on the cloth" {
  (number, heading) = each((3, "Strip 4 of 9"), (9, "Your cloth is finished"))
  (first, second) = (open_with(sample_cloth(:nine, number - 1)), open_tab("/"))
  _ = carry(first)
  second.click("Uncover the strip")

  // The player isn't looking at it, and comes back much later.
  second.hide()
  hand_in(first)
  wait(1m)
  second.show()
  expect notices(second) == [:handed_in]
  expect second.is_visible(heading) and second.count(css(".cloth li")) == number
  expect second.is_visible("Ready when you are") == (number == 3)
}

// What another tab does, with this many strips sewn before the one that's under way.
table Errand   | sewn: Int | model: Str       | is_handed_in: Bool | buttons: List<Text> {
  hand_in      | 0         | "YGGY YGGY"      | true               | []
  uncover_next | 3         | "GYRB BRYG GYRB" | true               | ["Next strip", "Uncover the strip"]
  shelve       | 8         | "YGRBKWGY"       | true               | ["See your cloth", "Weave another cloth"]
  change_kind  | 0         | "YGGY YGGY"      | false              | ["Paired cloth", "Cloth of nine"]
  discard      | 3         | "GYRB BRYG GYRB" | false              | ["Start over", "Discard the cloth"]
}

test "a tab says that its strip was handed in exactly if it was, and otherwise that it's set aside" {
  set_time_limit(120s)
  (errand, is_frozen) = (Errand.all[each(0..Errand.all.size)], each(true, false))

  // The cloth on the shelf has the very same strips, which mustn't be taken for this one.
  cloth = sample_cloth(:nine, errand.sewn)
  model = errand.model
  kept = saved_unfinished(cloth, model, :weaving(loom_of(strip(model).size, "")))
  tab = open_with(cloth, shelf: [sample_cloth(:nine, 9)])
  other = open_beside(tab, is_frozen)
  overwrite(tab, :unfinished, kept)
  tab.reload()
  take_turn(other, tab, () => {
    if errand.is_handed_in {
      other.click("Uncover the strip")
      hand_in(other)
    }

    for button in errand.buttons { other.click(button) }
  })

  if is_frozen { tab.click("Gold") }
  expect tab.texts(css("#news p"))
    == [(if errand.is_handed_in { Said.handed_in } else { Said.set_aside }).words]
}

test "news of a hand-in outlasts a canceled question, and goes when the player moves on" {
  first = open_with(sample_cloth(:nine, 2), shelf: [sample_cloth(:nine, 9)])
  _ = carry(first)
  second = open_tab("/")
  expect second.is_visible("Weave it from memory")
  hand_in(first)
  wait(100ms)
  expect notices(second) == [:handed_in]
  second.click("Start over")
  second.click("Cancel")
  expect notices(second) == [:handed_in]
  wait(1m)
  expect notices(second) == [:handed_in]
  look_back(second, 1)
  expect notices(second).is_empty()
  second.click("Back to weaving")
  expect second.is_visible("Strip 4 of 9") and notices(second).is_empty()
}
