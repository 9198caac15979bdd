// Says why a piece is waiting, or why it's silent.
import icons { Icon }
import ../broadcast

pub view SoundNotice() {
  <div class="sound-notice" role="status" tabindex="-1">
    if broadcast.is_blocked {
      <p>
        <Icon name={icons.volume_x}/>"Sound is blocked."
        <button class="small primary" on.click={broadcast.watch_without_sound()}>
          "Watch without sound"
        </button>
      </p>
    } else if broadcast.is_silent {
      <p><Icon name={icons.volume_x}/>"No sound"</p>
    }
  </div>
}
