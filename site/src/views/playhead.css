svg { position: absolute; inset: 0; width: 100%; height: 100%; pointer-events: none; will-change: transform }
line, rect { vector-effect: non-scaling-stroke }
.playhead { stroke: #fff; stroke-width: 2.5 }
.lit-lane { fill: #fff6c02e }
.lit-spot { fill: #fff; stroke: #fff6c088; stroke-width: 0.8cqw }
