// The tests' own copy of the notices' words, so that a change to the page's is caught.
import test_tabs { BrowserTab, role }

pub table Said | words: Str {
  unreadable   | "Your saved cloths couldn't be read, so this is a fresh start. The browser keeps a copy of what was saved."
  unsaved      | "Your changes couldn't be saved on this device."
  picked_up    | "Picked up where you left off."
  dropped      | "Your unfinished strip was dropped, because it was damaged or didn't fit your cloth."
  handed_in    | "This strip was handed in from another tab."
  set_aside    | "Your cloth changed in another tab, so this strip was set aside."
  cloth_kept   | "Your cloth changed in another tab, so it was kept."
}

pub fn says(tab: BrowserTab, said: Said) -> Bool { tab.is_visible(said.words) }

// Every notice that's showing, in the page's order.
pub fn notices(tab: BrowserTab) -> List<Said> {
  tab.texts(role(:alert))
    .map(text => Said.all.first_where(it => it.words == text) else panic("no notice says: {text}"))
}
