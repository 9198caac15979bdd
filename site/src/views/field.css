.field { position: relative; aspect-ratio: 2.25; background: #27714a; user-select: none }
svg { position: absolute; inset: 0; width: 100%; height: 100% }
path, rect { vector-effect: non-scaling-stroke }
.mown { fill: #7dffb012 }
.lane-line { stroke: #ffffff26 }
.home-straight { stroke: #ffffff70; stroke-width: 1.5; stroke-dasharray: 7 6 }
.paint { stroke: #17503288 }
.picture { cursor: crosshair; touch-action: none; outline-offset: -3px }
.picture:focus:not(:focus-visible) { outline: none }
.cursor { fill: none; stroke: #fff; stroke-width: 2 }
.cursor-lane { fill: #ffffff14 }

.invitation {
  position: absolute;
  inset: 36% 0 auto;
  margin: 0;
  font: italic max(17px, 2.8cqw) / 1.3 Georgia, "Liberation Serif", serif;
  text-align: center;
  pointer-events: none;
}

.hint {
  position: absolute;
  margin: 2px 6px;
  color: #e3f5e0;
  font-size: max(9px, 1.2cqw);
  font-style: italic;
  opacity: 0;
  transition: opacity 0.3s;
}

.field:is(:hover, :focus-within, :has(.invitation)) .hint { opacity: 1 }

@media (max-width: 640px) {
  .field { aspect-ratio: 1.6 }
}
