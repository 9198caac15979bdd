// Says that a reload would lose work, for as long as that's so.
import icons { Icon }
import ../saving

pub view SaveNotice() {
  <div class="save-notice" role="status">
    if saving.has_refused_change {
      <p>
        <b><Icon name={icons.triangle_alert}/>"Not saved"</b>
        " "
        <span>"A link will keep the piece that's on the field."</span>
      </p>
    }
  </div>
}
