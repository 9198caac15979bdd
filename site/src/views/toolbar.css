.toolbar { display: flex; flex-wrap: wrap; justify-content: space-between; gap: 8px 4px }
.tools { display: flex; flex-wrap: wrap; align-items: center; gap: 4px }
.play { width: 100px; padding-inline: 0; font-weight: 700 }
.play-song, .segmented button { padding-inline: 7px }
.tool[aria-pressed="true"] { background: var(--foreground); color: var(--background) }
.tool[aria-pressed="true"] .swatch { box-shadow: 0 0 0 3px var(--background) }
.swatch { flex: none; width: 22px; height: 22px; border-radius: 50% }

/* On a phone the tools go under the field, within reach of a thumb. */
@media (max-width: 640px) {
  .toolbar { grid-row: 3 }
  .tools { flex: 1 1 100%; flex-wrap: nowrap; justify-content: space-between; gap: 0; min-width: 0 }
  .tools:last-child { justify-content: end; gap: 4px }
  .play { width: 96px }
  .segmented button { font-size: 13px }

  /* Play song leaves no room for the pace, which takes a row of its own. */
  .tools:has(.play-song) { flex-wrap: wrap; gap: 8px 4px }
  .tools:has(.play-song) :is(.play, .play-song, .segmented button) { flex: 1 }
  .tools:has(.play-song) .segmented { flex: 1 1 100% }
}
