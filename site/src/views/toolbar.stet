import icons { Icon }
import ../broadcast
import ../rules/performance { Pace }

pub view Toolbar() {
  <div class="toolbar">
    <Transport/>
  </div>
}

view Transport() {
  <div class="tools" role="group" aria-label="Playback">
    <button class="primary play" on.click={broadcast.play_or_pause()}>
      <Icon name={if broadcast.phase is :playing { icons.pause } else { icons.play }}/>
      match broadcast.phase {
        :playing => "Pause"
        :paused => "Resume"
        else => "Play"
      }
    </button>
    <Tool
      label="Back to the start"
      disabled={broadcast.phase is :ready}
      on.click={broadcast.rewind()}
    >
      <Icon name={icons.skip_back}/>
    </Tool>
    <Tool
      label="Repeat"
      aria-pressed={broadcast.settings.repeats}
      on.click={broadcast.toggle_repeat()}
    >
      <Icon name={icons.repeat}/>
    </Tool>
    <div class="segmented" role="group" aria-label="Pace">
      for pace in Pace.all {
        <button aria-pressed={broadcast.settings.pace == pace} on.click={broadcast.set_pace(pace)}>
          {pace.title}
        </button>
      }
    </div>
  </div>
}

// A button that shows only an icon.
pub view Tool(label: Str, children: view(), ...button) {
  <button class="ghost icon tool" aria-label={label} data-tip={label} ...>children()</button>
}
