.close-up {
  position: absolute;
  inset: 0;
  overflow: hidden;
  background: radial-gradient(at 14% 30%, #c9a04e, #3e6b43 32%, #12291f 75%);
}

.close-up > svg { position: absolute; inset: 0; width: 100%; height: 100% }
.blur { fill: #ffeab00f }
.lens { fill: #0e2119; stroke: var(--note); stroke-width: 3 }
.ripple { fill: none; stroke: #fff; stroke-width: 3 }

text {
  fill: #fff;
  stroke: #0e2119;
  stroke-width: 6;
  paint-order: stroke;
  font: italic 700 32px Georgia, "Liberation Serif", serif;
  text-anchor: middle;
}

header { position: absolute; inset: 1.2cqw 1.2cqw auto; display: flex; align-items: center; gap: 10px }
.speed { font-size: max(11px, 1.5cqw); font-weight: 700; text-shadow: 0 1px 4px #000 }

strong {
  padding: 1px 10px;
  background: var(--broadcast-red);
  font-size: max(11px, 1.6cqw);
  font-style: italic;
  letter-spacing: 0.12em;
  text-transform: uppercase;
}

.count { position: absolute; inset: 16% 2% 4% 71%; display: grid; align-content: center; gap: 1cqw }
h2 { margin: 0; color: var(--note); font: italic 700 7cqw / 1 Georgia, "Liberation Serif", serif }
p { margin: 0; font-size: max(11px, 1.9cqw); line-height: 1.2 }
.tally { font-weight: 700; font-variant-numeric: tabular-nums }
.knocks { display: flex; flex-wrap: wrap; gap: 0.45cqw }
i { width: 0.75cqw; height: 3cqw; border-radius: 1cqw; background: #ffffff30 }
i.heard { background: #f2c56b }
.chooser { flex: none; align-self: center; margin: 6px 12px 6px auto; background: #192a24; color: #fbf3df }

@media (max-width: 640px) {
  .chooser { position: absolute; top: 3px; right: 3px; height: 28px; min-height: 0; margin: 0; padding-block: 0 }
}

@media (prefers-reduced-motion: no-preference) {
  .close-up { animation: wipe 0.55s ease-out }
}

@keyframes wipe {
  from { clip-path: polygon(0 0, 0 0, -20% 100%, 0 100%) }
  to { clip-path: polygon(0 0, 120% 0, 100% 100%, 0 100%) }
}
