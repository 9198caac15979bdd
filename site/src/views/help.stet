import icons { Icon }
import widgets/dialog
import widgets/shortcuts
import ../keys
import ./toolbar { Tool }

pub view Help() {
  var is_open = false

  <Tool label="How to play" on.click={@is_open = true}><Icon name={icons.info}/></Tool>
  if @is_open {
    <dialog.Dialog class="help" aria-label="You're the coach" on.close={@is_open = false}>
      <div class="stack">
        <h2>"You're the coach"</h2>
        <p>
          "The angklung, from West Java, is a bamboo frame that's shaken to sound a single note. "
          "So it takes a whole class to play a tune."
        </p>
        <p>
          <b>"Paint. "</b>
          "Drag across the field. As the playhead sweeps down it, each child shakes wherever there's "
          "paint in the lane, whatever its color. The arrow keys move the brush too, and Enter or Shift paints."
        </p>
        <p>
          <b>"Coach. "</b>
          "Click two children, or drag one onto another, even while they play. Their notes go with them. "
          "A clash is two notes that rub together for a beat, and Bu Ratna can help you lose them."
        </p>
        <p>
          <b>"Move the tune. "</b>
          "Higher and Lower move this verse one step along the scale, and seven steps make an octave. "
          "A note that runs off one end of the team comes round at the other."
        </p>
        <p>
          <b>"Make a song. "</b>
          "Add a verse to keep this lineup and coach a copy of it. There can be six, and Play song plays them in turn."
        </p>
        <p>
          <b>"Watch. "</b>
          "Give a child just one note, past the dashed line, and it's replayed in slow motion at the end. "
          "In a song, that's the last verse's line."
        </p>
        <shortcuts.Sheet commands={keys.commands}/>
        <button class="primary" on.click={@is_open = false}>"Back to the field"</button>
      </div>
    </dialog.Dialog>
  }
}
