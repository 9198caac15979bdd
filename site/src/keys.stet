// The keyboard shortcuts.
import browser
import widgets/list_keys
import widgets/shortcuts { Command }
import ./broadcast
import ./coaching
import ./studio

pub type Shortcut = play_or_pause | cancel | undo | redo

pub const commands: List<Command<Shortcut>> = [
  Command { id: :play_or_pause, label: "Play or pause", keys: "space" },
  Command { id: :cancel, label: "Call off a swap, or skip a replay", keys: "escape" },
  Command { id: :undo, label: "Undo", keys: "mod+z" },
  Command { id: :redo, label: "Redo", keys: "mod+shift+z" },
]

var listener = shortcuts.Listener()

// Whether the focus is where it is only because of a click.
var follows_click = false

// Call this as the pointer lifts. A press on a child may start a drag, and doesn't bubble.
pub fn notice_click() { @follows_click = true }

// Space has to press a button that was reached by the keys. After a click, it's free to play.
fn is_for_button(event: KeyEvent) -> Bool {
  focused = document.active_element else return false
  is_in_menu = focused.closest("[role=menu]") is not none
  event.key == " " and (is_in_menu or (focused.tag_name == "BUTTON" and not @follows_click))
}

pub fn press(event: KeyEvent) {
  if event.key == "Tab" or list_keys.move_for(event.key, :row) is not none {
    @follows_click = false
  }

  if is_for_button(event) { return }
  shortcut = @listener.press(event, commands) else return
  match shortcut {
    :play_or_pause => if not event.repeat { broadcast.play_or_pause() }
    :cancel => if coaching.picked is none { broadcast.skip_replay() } else { coaching.cancel() }
    :undo => studio.retrace(:undo)
    :redo => studio.retrace(:redo)
  }
}
