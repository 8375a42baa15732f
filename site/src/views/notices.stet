// Draws the notices in their two places, and scrolls to them.
import ../notice { Notice }
import ./frame { scroll_to_model }

const picture_id = "news"
const hint_id = "picked-up"

pub view Notices() {
  <div id={picture_id}>
    for shown in notice.showing_in(:picture) key shown {
      <p id={shown.name} class.loss={shown.is_loss} role="alert">{shown.words}</p>
    }
  </div>
}

const longest_in_hint: Text =
  Notice.all.filter(it => it.place == :hint).max_by(it => it.words.size)?.words else ""

pub view HintOrNotice(hint: Str) {
  live shown = notice.showing_in(:hint).first()

  <span class="hint-or-notice" data-room={longest_in_hint}>
    <span class.replaced={@shown is not none}>{hint}</span>
    if @shown is some(shown) { <span id={hint_id} role="alert">{shown.words}</span> }
  </span>
}

// This runs as the page opens too, for the warnings.
task scroll_to_notices {
  restart on notice.times_given

  // A reload first puts the page back where it was scrolled to. If these don't all fit in the
  // window, the last one wins, so a strip that's being studied is never hidden.
  _ = await Window.next_frame()
  Window.scroll_into_view(picture_id)
  Window.scroll_into_view(hint_id)
  scroll_to_model()
}
