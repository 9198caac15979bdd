import icons { Icon }
import ../broadcast
import ../brush
import ../rules/performance { Pace }
import ../rules/picture { Color }
import ../studio

pub view Toolbar() {
  <div class="toolbar">
    <Transport/>
    <Paints/>
  </div>
}

view Transport() {
  <div class="tools" role="group" aria-label="Playback">
    <button class="primary play" on.click={broadcast.play_or_pause()}>
      <Icon name={if broadcast.phase is :playing { icons.pause } else { icons.play }}/>
      match broadcast.phase {
        :playing => "Pause"
        :paused => "Resume"
        else => "Play"
      }
    </button>
    if studio.piece.verses.size > 1 {
      <button class="play-song" on.click={broadcast.play_song()}>"Play song"</button>
    }
    <Tool
      label="Back to the start"
      disabled={broadcast.phase is :ready}
      on.click={broadcast.rewind()}
    >
      <Icon name={icons.skip_back}/>
    </Tool>
    <Tool
      label="Repeat"
      aria-pressed={broadcast.settings.repeats}
      on.click={broadcast.toggle_repeat()}
    >
      <Icon name={icons.repeat}/>
    </Tool>
    <div class="segmented" role="group" aria-label="Pace">
      for pace in Pace.all {
        <button aria-pressed={broadcast.settings.pace == pace} on.click={broadcast.set_pace(pace)}>
          {pace.title}
        </button>
      }
    </div>
  </div>
}

view Paints() {
  <div class="tools" role="group" aria-label="Paint">
    for color in Color.all {
      <Tool label={color.title} aria-pressed={brush.color == color} on.click={brush.choose(color)}>
        <span class="swatch" style.background-color={color.css}></span>
      </Tool>
    }
    <Tool label="Eraser" aria-pressed={brush.color is none} on.click={brush.choose(none)}>
      <Icon name={icons.eraser}/>
    </Tool>
  </div>
  <div class="tools">
    <Tool label="Undo" disabled={not studio.can_undo} on.click={studio.retrace(:undo)}>
      <Icon name={icons.undo_2}/>
    </Tool>
    <Tool label="Redo" disabled={not studio.can_redo} on.click={studio.retrace(:redo)}>
      <Icon name={icons.redo_2}/>
    </Tool>
    <button disabled={studio.piece.picture.is_blank()} on.click={studio.clear_field()}>
      "Clear field"
    </button>
  </div>
}

// A button that shows only an icon.
pub view Tool(label: Str, children: view(), ...button) {
  <button class="ghost icon tool" aria-label={label} data-tip={label} ...>children()</button>
}
