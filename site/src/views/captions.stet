// The strip of commentary under the field.
import ../broadcast
import ../coaching
import ../rules/commentary { Caption }
import ../rules/profiles { profile }
import ./close_up { ReplayChooser }

pub view Captions() {
  live caption = coaching_caption() else show_caption()

  // A screen reader would talk over the music, so it waits for a break.
  <div class="caption" aria-live={if broadcast.phase is :playing { "off" } else { "polite" }}>
    <strong>{@caption.heading}</strong>
    <p key={@caption.text}>{@caption.text}</p>
    if broadcast.phase is :full_time { <ReplayChooser/> }
  </div>
}

fn coaching_caption() -> Caption? {
  child = coaching.picked else return coaching.announcement
  Caption {
    heading: "{child.title} plays {child.note_name()}",
    text: "{profile(child)} Choose who swaps with {child.title}.",
  }
}

fn show_caption() -> Caption {
  match broadcast.phase {
    :ready => Caption {
      heading: "Live from West Java",
      text: "One angklung each, and one note each. They shake wherever you paint.",
    }
    :playing | :paused => commentary.last_time_round(broadcast.last_sweep, broadcast.played)
      else commentary.during(broadcast.played, broadcast.verses)
    :replay(replay, _) => commentary.over_replay(replay.highlight)
    :full_time => commentary.at_full_time(broadcast.played)
  }
}
