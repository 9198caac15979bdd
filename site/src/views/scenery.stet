// What's behind the children: the flat top of Tangkuban Perahu, their school and some bunting.

const palms: List<(Int, F64)> = [
  (28, 1.0), (62, 0.8), (318, 0.7), (742, 0.75), (905, 0.85), (938, 1.05),
]

pub view Scenery() {
  <svg viewBox="0 0 960 170" preserveAspectRatio="xMidYMax slice" aria-hidden="true">
    <linearGradient id="sky" x2="0" y2="1">
      <stop offset="0" stop-color="#8ccbdc"/>
      <stop offset="0.5" stop-color="#ffe6b0"/>
    </linearGradient>
    <rect width="960" height="170" fill="url(#sky)"/>
    <circle cx="818" cy="46" r="34" fill="#fff6d655"/>
    <circle cx="818" cy="46" r="19" fill="#fffae6"/>
    <path fill="#84a9b4" d="M 270 90 Q 410 66 470 26 L 520 23 L 545 27 L 600 24 Q 680 68 830 90 Z"/>
    <path fill="#69a08b" d="M 0 56 Q 110 34 250 66 T 560 68 T 800 70 T 960 52 V 170 H 0 Z"/>
    <School/>
    for (x, size) in palms key x { <Palm x={x} size={size}/> }
    <path fill="#3f8658" d="M 0 88 Q 120 78 240 86 T 480 84 T 720 86 T 960 82 V 170 H 0 Z"/>
    <rect y="116" width="960" height="54" fill="#4f9c5d"/>
    <Bunting/>
  </svg>
}

view School() {
  <rect x="112" y="48" width="150" height="40" fill="#fbefd5"/>
  <path fill="#b9553a" d="M 102 50 L 126 31 H 248 L 272 50 Z"/>
  <path stroke="#55808a" stroke-width="9" stroke-dasharray="12 8" d="M 121 60 H 255"/>
  <path stroke="#f4f0e6" stroke-width="1.5" d="M 286 88 V 24"/>
  <rect x="287" y="24" width="17" height="5.5" fill="#d9342f"/>
  <rect x="287" y="29.5" width="17" height="5.5" fill="#fff"/>
}

view Palm(x: Int, size: F64) {
  <g transform="translate({x} 90) scale({size})">
    <path fill="none" stroke="#75603f" stroke-width="3" d="M -4 0 Q -6 -28 0 -50"/>
    for turn in [-195, -150, -105, -55, -10, 35] {
      <path
        fill="#2f7550"
        transform="translate(0 -50) rotate({turn})"
        d="M 0 0 Q 12 -9 25 0 Q 12 2 0 0"
      />
    }
  </g>
}

view Bunting() {
  for flag in 0..60 {
    // The string sags between a hook at every twelfth flag.
    sag = F64((flag % 12) * (12 - flag % 12)) / 5.0
    <path
      fill={if flag % 2 == 0 { "#d9342f" } else { "#fffdf6" }}
      d="M {flag * 16} {sag - 1.0} h 14 l -7 11 Z"
    />
  }
}
