section { display: flex; flex-direction: column; gap: 8px }
header, .verdict { display: flex; align-items: baseline; justify-content: space-between }
small { color: var(--muted-foreground); font-size: 12px }
p { margin: 0 }
.verdict b { font: italic 700 20px / 1.2 Georgia, "Liberation Serif", serif }
.clashing { color: var(--clash); font-weight: 700 }
.assistant { display: grid; gap: 7px; padding: 9px 10px; border-radius: 10px; background: var(--muted) }
.assistant button:enabled { background: #fff6df; color: #21190b; font-weight: 700 }
.advice { min-height: 2lh; font-size: 13px; line-height: 1.35 }
.pair { display: flex; gap: 6px }
.pair > * { flex: 1; min-width: 0 }

@media (min-width: 761px) {
  .by-name { display: none }
}
