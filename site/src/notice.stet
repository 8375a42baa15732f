// The latest thing that the page has had to tell the player.

pub table Notice | words: Str {
  picked_up      | "Picked up where you left off."
  dropped        | "Your unfinished strip was dropped, because it was damaged or didn't fit your cloth."
  handed_in      | "This strip was handed in from another tab."
  set_aside      | "Your cloth changed in another tab, so this strip was set aside."
  cloth_kept     | "Your cloth changed in another tab, so it was kept."
}

pub var latest: Notice? = none
var given = 0

pub fn give(notice: Notice) {
  @latest = notice
  @given += 1
}

pub fn clear() { @latest = none }

task show_latest {
  restart on @given

  // A reload first puts the page back where it was scrolled to. If these don't all fit in the
  // window, the last one wins.
  _ = await Window.next_frame()
  for id in ["news", "picked-up", "model"] { Window.scroll_into_view(id) }

  // The others stay until the player moves on, since they may come while the tab is hidden.
  if @latest == :picked_up {
    await sleep(5s)
    if @latest == :picked_up { clear() }
  }
}
