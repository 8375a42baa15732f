// The page's tests read and write the browser's storage only through these.
import test_tabs { BrowserTab, open_blank_tab, open_tab, wait }
import ../../rules/cloth { Cloth }
import ../../rules/sample { saved_chest, saved_unfinished }
import ../../rules/unfinished { Progress }

pub type Key = chest | unfinished | under_way

pub fn saved_text(tab: BrowserTab, key: Key) -> Text? { tab.stored(:local, key.name) }

// Where the page puts the text of cloths that it couldn't read.
pub fn unread_chest(tab: BrowserTab) -> Text? { tab.stored(:local, "chest.unread") }

// The page takes this for another tab's save. If it isn't heard, it's found only by reading again.
pub fn overwrite(tab: BrowserTab, key: Key, text: Str?, is_heard: Bool = true) {
  tab.store(:local, key.name, text, is_heard: is_heard)
}

// Opens the page with these cloths, and perhaps a strip that's under way.
pub fn open_with(
  cloth: Cloth,
  shelf: List<Cloth> = [],
  unfinished: (Str, Progress)? = none,
) -> BrowserTab {
  text = unfinished.map(((model, progress)) => saved_unfinished(cloth, model, progress))
  open_with_text(saved_chest(cloth, shelf: shelf), unfinished: text)
}

// This is for what today's page wouldn't have saved.
pub fn open_with_text(chest: Str, unfinished: Str? = none) -> BrowserTab {
  tab = open_tab("/")
  overwrite(tab, :chest, chest)
  overwrite(tab, :unfinished, unfinished)
  tab.reload()
  tab
}

// This gets a new strip for the same place, which a reload alone never does.
pub fn reload_without_strip(tab: BrowserTab) {
  overwrite(tab, :unfinished, none, is_heard: false)
  tab.reload()
}

pub type Damage = cut_short | emptied | other_pace | other_length

pub fn damaged(text: Str, how: Damage = :cut_short) -> Text {
  match how {
    :cut_short => text.first_bytes(text.size - 1)
    :emptied => ""
    :other_pace => text.replace("steady", "quick")
    :other_length => text.replace(`"model":[`, `"model":["red",`)
  }
}

// Does nothing if no strip is saved.
pub fn damage_strip(tab: BrowserTab, how: Damage = :cut_short) {
  text = saved_text(tab, :unfinished) else return
  overwrite(tab, :unfinished, damaged(text, how: how))
  wait(10ms)
}

fn copy_storage(from: BrowserTab, to: BrowserTab) {
  for key in from.stored_keys(:local) + to.stored_keys(:local) {
    to.store(:local, key, from.stored(:local, key), is_heard: false)
  }
}

// A frozen tab hears nothing of what's done in another, and just finds the storage changed. So its
// other tab is in a browser of its own, with a copy of the storage.
pub fn open_beside(tab: BrowserTab, is_frozen: Bool) -> BrowserTab {
  other = open_blank_tab(browser: if is_frozen { "elsewhere" } else { "tab" })
  copy_storage(tab, other)
  other.visit("/")
  other
}

// Takes steps in a tab from `open_beside`, with the storage as the first tab has it.
pub fn take_turn(other: BrowserTab, beside: BrowserTab, steps: fn()) {
  copy_storage(beside, other)
  steps()
  wait(10ms)
  copy_storage(other, beside)
}
