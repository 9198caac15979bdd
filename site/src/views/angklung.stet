// An angklung, which hangs from the origin and is about 32 wide and 52 tall. Two tubes, an octave
// apart, hang in a frame. Their feet sit in slots in the base, and knock against the slots' ends.

// How far the frame turns each way, in degrees.
pub const widest_turn = 8.0

pub view Angklung(swing: F64) {
  <g class="angklung" transform="rotate({swing * widest_turn})">
    <path
      class="posts"
      d="M -12.5 46 V 1 Q -6 -4 0.5 1 V 46 M 12 46 V 11 M -14 15 H 14 M -14 5 H 2"
    />
    <rect class="base" x="-16" y="44" width="32" height="7.5" rx="2.5"/>
    <ellipse class="hollow" cx="-14.6" cy="47.7" rx="1.1" ry="2.7"/>
    <path class="slots" d="M -9.3 45.6 H -2.7 M 3.7 45.6 H 8.9"/>
    <g transform="translate(-6 3) rotate({swing * 2.8})"><Tube/></g>
    <g transform="translate(6.3 13.6) scale(0.755) rotate({swing * 2.8})"><Tube/></g>
    <path class="rattan" d="M -12.5 13.6 v 2.8 M 0.5 13.6 v 2.8 M 12 13.6 v 2.8"/>
  </g>
}

// The top of a tube is cut away to a tongue, which is how it's tuned.
view Tube() {
  <rect class="tube" x="-2" y="37" width="4" height="6.2" rx="0.6"/>
  <path class="tube" d="M -4 0 H -0.6 V 13 Q -0.4 19 4 20 V 38 Q 0 40.5 -4 38 Z"/>
  <path class="hollow" d="M -0.4 15.5 Q 3.5 16 4 20 Q 0.6 19.4 -0.4 15.5"/>
  <path class="shine" d="M -2.4 4 V 32"/>
  <path class="joint" d="M -4 35 Q 0 37 4 35"/>
}
