section { grid-column: 1 / -1; margin-top: 4px }
p { margin: 2px 0 8px; color: var(--muted-foreground); font-size: 13px }
b { color: var(--note) }
section :global(.squad :is(th, td)) { height: auto; padding-block: 4px }
section :global(.squad :is(tr, th)) { --row-background: var(--card); background: var(--card) }
