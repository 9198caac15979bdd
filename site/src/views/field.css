.field { position: relative; aspect-ratio: 2.25; background: #27714a; user-select: none }
svg { position: absolute; inset: 0; width: 100%; height: 100% }
path, rect { vector-effect: non-scaling-stroke }
.mown { fill: #2c7b50 }
.lane-line { stroke: #ffffff26 }
.paint { stroke: #17503288 }
