// A menu of the saved pieces that aren't on the field.
import widgets/menus
import ../painting
import ../rules/lineup { lane_count }
import ../rules/picture { beat_count }
import ../studio
import ./field { Paint }

pub view OtherPieces() {
  if not studio.other_pieces.is_empty() {
    <menus.Menu class="other-pieces">
      view label() { "My other pieces" }
      for place, piece in studio.other_pieces key place {
        <menus.MenuItem on.click={painting.open_saved(piece)}>
          <svg
            viewBox="0 0 {lane_count} {beat_count}"
            preserveAspectRatio="none"
            aria-hidden="true"
          >
            <Paint picture={piece.picture}/>
          </svg>
          "Piece {place + 1}"
        </menus.MenuItem>
      }
    </menus.Menu>
  }
}
