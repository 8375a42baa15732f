// All that the page may have to tell the player, and which of it is showing.
import ./game

// A notice lies over the picture of the courtyard, where it hides and moves nothing that's needed.
// But a low window has no room for the picture as well as the strip or the loom, so a notice that's
// given with those takes the place of a hint beside them.
pub type Place = picture | hint

// They're shown in this order. One with no time limit stays while it's true, or else until the
// player moves on, since it may come while the tab is hidden.
pub table Notice | place: Place | time_limit: Duration? | is_loss: Bool | words: Str {
  unreadable     | :picture     | none                  | true          | "Your saved cloths couldn't be read, so this is a fresh start. The browser keeps a copy of what was saved."
  unsaved        | :picture     | none                  | true          | "Your changes couldn't be saved on this device."
  picked_up      | :hint        | 5s                    | false         | "Picked up where you left off."
  dropped        | :picture     | none                  | true          | "Your unfinished strip was dropped, because it was damaged or didn't fit your cloth."
  handed_in      | :picture     | none                  | false         | "This strip was handed in from another tab."
  set_aside      | :picture     | none                  | false         | "Your cloth changed in another tab, so this strip was set aside."
  cloth_kept     | :picture     | none                  | false         | "Your cloth changed in another tab, so it was kept."
}

var latest: Notice? = none

// Tasks restart on this, and not on `latest`, so that a notice that's given twice in a row is timed
// and scrolled to again, and clearing one scrolls nothing.
pub var times_given = 0

// The two warnings are never given, since they follow the state of what's saved.
fn is_showing(notice: Notice) -> Bool {
  match notice {
    :unreadable => game.is_chest_unreadable
    :unsaved => game.has_save_failed
    else => @latest == notice
  }
}

pub fn showing_in(place: Place) -> List<Notice> {
  Notice.all.filter(notice => notice.place == place and is_showing(notice))
}

pub fn give(notice: Notice) {
  @latest = notice
  @times_given += 1
}

pub fn clear() { @latest = none }

task time_out {
  restart on @times_given

  // A hidden tab has no frames, so the time starts only once the notice can be seen.
  _ = await Window.next_frame()
  limit = @latest?.time_limit else return
  await sleep(limit)
  clear()
}
