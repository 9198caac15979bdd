.toolbar { display: flex; flex-wrap: wrap; justify-content: space-between; gap: 8px 16px }
.tools { display: flex; flex-wrap: wrap; align-items: center; gap: 4px }
.play { width: 108px; font-weight: 700 }
.tool[aria-pressed="true"] { background: var(--foreground); color: var(--background) }
.tool[aria-pressed="true"] .swatch { box-shadow: 0 0 0 3px var(--background) }
.swatch { flex: none; width: 22px; height: 22px; border-radius: 50% }
