// The replay, which covers the field with a close-up of one child and her angklung.
import icons { Icon }
import widgets/menus
import ../broadcast
import ../rules/frame { knock_count }
import ../rules/highlights { highlights_of }
import ../rules/replay { Replay }
import ../rules/team { Child }
import ./angklung { Angklung }
import ./figure { Figure }
import ./skip_button { SkipButton }

pub view CloseUp(replay: Replay) {
  live child = replay.highlight.child
  live knocks = knock_count(@child, replay.highlight.length)
  live heard = knock_count(@child, replay.progress)

  <section class="close-up degree-{@child.degree()}" aria-label="Slow-motion replay">
    <Camera child={@child} heard={@heard}/>
    <header>
      <strong>"Replay"</strong>
      <span class="speed">"{(100.0 / replay.slowdown()).to_fixed(0)}% speed"</span>
      <SkipButton/>
    </header>
    <div class="count">
      <h2>{@child.title}</h2>
      <p class="story">"One {@child.note_name()}, after {replay.highlight.waited} beats"</p>
      <div class="knocks" aria-hidden="true">
        for number in 0..@knocks { <i class.heard={number < @heard}></i> }
      </div>
      <p class="tally">
        if @heard == 0 { "Wait for it…" } else { "Knock {@heard} of {@knocks}" }
      </p>
    </div>
  </section>
}

view Camera(child: Child, heard: Int) {
  live swing = broadcast.frame.swing_of(child)

  <svg viewBox="0 0 900 400" aria-hidden="true">
    for light in 0..14 {
      <circle class="blur" cx={light * 197 % 900} cy={light * 131 % 400} r={26 + light * 17 % 44}/>
    }
    <g transform="translate(122 52) scale(4.3)"><Figure child={child} swing={@swing}/></g>
    <circle class="lens" cx="430" cy="210" r="176"/>
    <g transform="translate(430 68) scale(5.4)"><Angklung swing={@swing else 0.0}/></g>
    if @swing is some(swing) and heard > 0 { <Impact swing={swing} is_left={heard % 2 == 1}/> }
  </svg>
}

// A burst where the tubes last struck, which fades as they swing away.
view Impact(swing: F64, is_left: Bool) {
  live side = if is_left { -1.0 } else { 1.0 }
  live freshness = (1.0 - @side * swing) / 2.0

  <g transform="translate({430.0 + @side * 74.0} 308)" opacity={@freshness.powi(2)}>
    for radius in [22.0, 40.0] key "{radius}" {
      <circle class="ripple" r={radius * (1.0 + 2.0 * (1.0 - @freshness).sqrt())}/>
    }
    <text x={@side * 62.0} y="-76">
      if is_left { "tok!" } else { "klung!" }
    </text>
  </g>
}

pub view ReplayChooser() {
  live highlights = highlights_of(broadcast.played, broadcast.verses)

  match @highlights {
    [] => {}
    [only] => <button class="chooser" on.click={broadcast.watch(only.child)}>
      <Icon name={icons.rotate_ccw}/>"Replay {only.child.title}"
    </button>
    else => <menus.Menu class="chooser">
      view label() {
        <Icon name={icons.rotate_ccw}/> "{@highlights.size} replays"
      }
      for highlight in @highlights key highlight.child {
        <menus.MenuItem on.click={broadcast.watch(highlight.child)}>
          "{highlight.child.title}, after {highlight.waited} beats"
        </menus.MenuItem>
      }
    </menus.Menu>
  }
}
