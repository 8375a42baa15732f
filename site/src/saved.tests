// Sets up what the browser has saved, for the page's tests.
import test_tabs { BrowserTab, open_tab }
import ./rules/cloth { Cloth }
import ./rules/sample { saved_chest, saved_unfinished }
import ./rules/unfinished { Progress }

// Opens the page with these cloths, and perhaps a strip that's under way.
pub fn open_with(
  cloth: Cloth,
  shelf: List<Cloth> = [],
  unfinished: (Str, Progress)? = none,
) -> BrowserTab {
  text = unfinished.map(((model, progress)) => saved_unfinished(cloth, model, progress))
  open_with_text(saved_chest(cloth, shelf: shelf), unfinished: text)
}

// This is for what today's page wouldn't have saved.
pub fn open_with_text(chest: Str, unfinished: Str? = none) -> BrowserTab {
  tab = open_tab("/")
  tab.store(:local, "chest", chest)
  tab.store(:local, "unfinished", unfinished)
  tab.reload()
  tab
}
