header { display: flex; flex-wrap: wrap; grid-column: 1 / -1; align-items: center; gap: 8px }
hgroup { flex: 1 1 420px; display: block }
h1 { margin: 0; font: 700 clamp(24px, 4vw, 29px) / 1.15 Georgia, "Liberation Serif", serif }
em { color: var(--primary) }
p { margin: 0; color: var(--muted-foreground); font-size: 14px }

@media (max-width: 640px) {
  header { gap: 4px 0 }
  hgroup { display: contents }
  h1 { flex: 1; font-size: clamp(19px, 5.9vw, 28px) }
  p, .segmented { order: 1; width: 100% }
  .segmented button { flex: auto }
}
