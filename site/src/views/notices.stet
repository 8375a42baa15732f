// Notices lie over the picture of the courtyard, where they hide and move nothing that's needed.
import ../game
import ../notice { Notice }

pub view Notices() {
  <div id="news">
    if game.is_chest_unreadable {
      <p id="unreadable" class="loss" role="alert">
        "Your saved cloths couldn't be read, so this is a fresh start. The browser keeps a copy of what was saved."
      </p>
    }
    if game.has_save_failed {
      <p class="loss" role="alert">"Your changes couldn't be saved on this device."</p>
    }
    if notice.latest is some(latest) and latest != :picked_up {
      <p key={latest} class.loss={latest == :dropped} role="alert">{latest.words}</p>
    }
  </div>
}

// A low window has no room for the picture as well as the strip or the loom. So this notice takes
// the place of a hint that's beside them.
pub view PickedUpOr(hint: Str) {
  words = Notice.picked_up.words

  <span class="slot" data-room={words}>
    <span class.replaced={notice.latest == :picked_up}>{hint}</span>
    if notice.latest == :picked_up { <span id="picked-up" role="alert">{words}</span> }
  </span>
}
