// A menu of the saved pieces that aren't on the field.
import widgets/menus
import ../painting
import ../rules/lineup { lane_count }
import ../rules/picture { beat_count }
import ../studio
import ./field { Paint }

pub view OtherPieces() {
  if not studio.other_pieces.is_empty() {
    <menus.Menu class="other-pieces">
      view label() { "My other pieces" }
      for place, saved in studio.other_pieces {
        <menus.MenuItem on.click={painting.open_saved(saved)}>
          <svg
            viewBox="0 0 {lane_count} {beat_count}"
            preserveAspectRatio="none"
            aria-hidden="true"
          >
            <Paint picture={saved.piece.picture}/>
          </svg>
          "Piece {place + 1}"
        </menus.MenuItem>
      }
    </menus.Menu>
  }
}
