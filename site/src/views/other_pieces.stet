// A menu of the saved pieces that aren't on the field, each of which can be opened or deleted.
import icons { Icon }
import widgets/dialog
import widgets/menus
import widgets/toasts
import ../rules/lineup { Lineup, lane_count }
import ../rules/picture { Picture, beat_count }
import ../rules/shelf { Version }
import ../saving
import ../studio
import ./field { Paint }

pub view OtherPieces() {
  var to_delete: Version? = none

  if not saving.other_pieces.is_empty() {
    <menus.Menu class="other-pieces">
      view label() { "My other pieces" }
      for place, saved in saving.other_pieces {
        <div class="saved-piece" role="none">
          <menus.MenuItem on.click={studio.open_saved(saved)}>
            <Thumbnail picture={saved.piece.picture}/>
            <span>
              "Piece {place + 1}"
              if saved.piece.verses.size > 1 {
                " " <small class="muted">"{saved.piece.verses.size} verses"</small>
              }
            </span>
          </menus.MenuItem>
          <menus.MenuItem aria-label="Delete piece {place + 1}" on.click={@to_delete = saved}>
            <Icon name={icons.trash}/>
          </menus.MenuItem>
        </div>
      }
    </menus.Menu>
  }
  if @to_delete is some(saved) {
    <ConfirmDeletion saved={saved} on.close={@to_delete = none}/>
  }
}

view ConfirmDeletion(saved: Version, on.close) {
  fn delete() {
    if not studio.delete(saved) {
      toasts.show("That piece has been changed in another tab, so it wasn't deleted.")
    }

    on.close()
  }

  <dialog.AlertDialog aria-label="Delete this piece?" on.close={on.close()}>
    <div class="stack">
      <h2>"Delete this piece?"</h2>
      <figure>
        <Thumbnail picture={saved.piece.picture}/>
        // Two pieces may differ only in their lineups.
        <figcaption class="muted">
          if saved.piece.verses is [only] {
            "From the left: {names_in(only)}."
          } else {
            <b>"{saved.piece.verses.size} verses"</b>
            for at, lineup in saved.piece.verses key at {
              <p>"Verse {at + 1}, from the left: {names_in(lineup)}."</p>
            }
          }
        </figcaption>
      </figure>
      <div class="row">
        <button class="end" autofocus on.click={on.close()}>"Cancel"</button>
        <button class="danger" on.click={delete()}>"Delete"</button>
      </div>
    </div>
  </dialog.AlertDialog>
}

fn names_in(lineup: Lineup) -> Text { lineup.children.map(child => child.title).join(", ") }

view Thumbnail(picture: Picture) {
  <svg viewBox="0 0 {lane_count} {beat_count}" preserveAspectRatio="none" aria-hidden="true">
    <Paint picture={picture}/>
  </svg>
}
