.touchline { position: relative; aspect-ratio: 960 / 170; background: #4f9c5d; user-select: none }

.player {
  position: absolute;
  bottom: 0;
  display: block;
  width: calc(100% / 30);
  min-width: 0;
  height: auto;
  padding: 0;
  border-radius: 6px 6px 0 0;
  background: none;
  cursor: grab;
  touch-action: pan-y;
  transition: left 0.38s ease-in-out;
}

.player svg { display: block; width: 100%; height: auto; overflow: visible; transform-origin: bottom }
.height-1 svg { scale: 0.95 }
.height-2 svg { scale: 1.05 }
.height-3 svg { scale: 0.91 }

.tag {
  display: grid;
  margin-inline: 0.5px;
  padding-block: 0.25cqw;
  border-radius: 0.5cqw 0.5cqw 0 0;
  background: #12261d;
  font-size: 1.08cqw;
  line-height: 1.15;
  text-align: center;
}

.tag b { letter-spacing: -0.02em }
.tag small { color: var(--note); font-size: inherit }

/* These have no transitions, since a child mustn't look as if she's playing once she has stopped. */
.shaking { z-index: 1 }
.shaking svg { scale: 1.2 }
.shaking .tag { background: var(--note); color: #1c1607 }
.shaking .tag small { color: inherit }

.shaking::before {
  content: "";
  position: absolute;
  inset: -32% -45% 12%;
  background: radial-gradient(closest-side, #fffbe0 35%, #ffe27000);
  pointer-events: none;
}

.player:hover .tag { background: #2f5643 }
.player.shaking:hover .tag { background: var(--note) }
.player:focus-visible { z-index: 2; outline: 2px solid #fff; outline-offset: -1px }

.player[aria-pressed="true"], .player.target {
  z-index: 2;
  background: var(--broadcast-red);
  box-shadow: 0 0 0 2px #fff;
}

.player.carried { z-index: 3; translate: 0 -12%; cursor: grabbing; transition: none }

/* A slide takes a whole beat, so in a song it would show a verse's first beat in the wrong lanes. */
.new-verse .player { transition: none }

@media (prefers-reduced-motion: reduce) {
  .player { transition: none }
}

/* A lane on a phone is too narrow for a name, unless the name runs down it. */
@media (max-width: 640px) {
  .touchline { aspect-ratio: auto; height: calc(18cqw + 32px); --scenery-lift: 24px }
  .tag { place-content: center; width: calc(100% - 1px); height: 32px; padding: 0; margin: 0; font-size: 10px; writing-mode: vertical-rl }
  .tag small { display: none }
}
