// What becomes of the strip that a tab has open, whatever happens to its saved copy meanwhile.
import test_tabs { css }
import ./rules/letters { strip }
import ./rules/sample { loom_of, sample_cloth, saved_unfinished }
import ./tests/helpers/player { hand_in }
import ./tests/helpers/said { Said }
import ./tests/helpers/saved { open_beside, open_with, overwrite, take_turn }

with test_tabs

// What another tab does, with this many strips sewn before the one that's under way.
table Errand   | sewn: Int | model: Str       | is_handed_in: Bool | buttons: List<Text> {
  hand_in      | 0         | "YGGY YGGY"      | true               | []
  uncover_next | 3         | "GYRB BRYG GYRB" | true               | ["Next strip", "Uncover the strip"]
  shelve       | 8         | "YGRBKWGY"       | true               | ["See your cloth", "Weave another cloth"]
  change_kind  | 0         | "YGGY YGGY"      | false              | ["Paired cloth", "Cloth of nine"]
  discard      | 3         | "GYRB BRYG GYRB" | false              | ["Start over", "Discard the cloth"]
}

test "a tab says that its strip was handed in exactly if it was, and otherwise that it's set aside" {
  set_time_limit(120s)
  (errand, is_frozen) = (Errand.all[each(0..Errand.all.size)], each(true, false))

  // The cloth on the shelf has the very same strips, which mustn't be taken for this one.
  cloth = sample_cloth(:nine, errand.sewn)
  model = errand.model
  kept = saved_unfinished(cloth, model, :weaving(loom_of(strip(model).size, "")))
  tab = open_with(cloth, shelf: [sample_cloth(:nine, 9)])
  other = open_beside(tab, is_frozen)
  overwrite(tab, :unfinished, kept)
  tab.reload()
  take_turn(other, tab, () => {
    if errand.is_handed_in {
      other.click("Uncover the strip")
      hand_in(other)
    }

    for button in errand.buttons { other.click(button) }
  })

  if is_frozen { tab.click("Gold") }
  expect tab.texts(css("#news p"))
    == [(if errand.is_handed_in { Said.handed_in } else { Said.set_aside }).words]
}
