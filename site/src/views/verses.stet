// The piece's verses, to choose among and to rearrange.
import ../broadcast
import ../rules/harmony { clash_count }
import ../rules/piece { VerseEdit }
import ../studio

pub view Verses() {
  live clashes = List.filled_by(studio.piece.verses.size, at => clash_count(studio.piece.verse(at)))

  <div class="verses" role="group" aria-label="Verses">
    <div class="segmented">
      for at, count in @clashes key at {
        words = count.with_noun("clash", "clashes")
        <button
          id="verse-{at + 1}"
          class="verse"
          aria-label="Verse {at + 1}, {words}"
          aria-pressed={at == studio.on_show}
          disabled={broadcast.song_verse is not none}
          on.click={studio.show_verse(at)}
        >
          <b>"Verse {at + 1}"</b> " " <small>{words}</small>
        </button>
      }
    </div>
    <div class="edits">
      for how in VerseEdit.all {
        <button class="small" disabled={not is_allowed(how)} on.click={edit_verses(how)}>
          {how.title}
        </button>
      }
    </div>
  </div>
}

fn is_allowed(how: VerseEdit) -> Bool {
  broadcast.song_verse is none and studio.piece.allows(how, studio.on_show)
}

fn edit_verses(how: VerseEdit) {
  studio.edit_verses(how)

  // A button that has disabled itself can't keep the focus.
  if not is_allowed(how) { Window.focus("verse-{studio.on_show + 1}") }
}
