section { grid-column: 1 / -1; margin-top: 4px }
p { margin: 2px 0 8px; color: var(--muted-foreground); font-size: 13px }
b { color: var(--note) }
section :global(.squad :is(th, td)) { height: auto; padding-block: 4px }
section :global(.squad :is(tr, th)) { --row-background: var(--card); background: var(--card) }

/* Where the columns' own widths don't fit, they share what there is. Their headings wrap, with the
   sorting arrow underneath. The table's cards would make thirty children ten screens long. */
@media (max-width: 920px) {
  section :global(.squad table) { width: 100%; min-width: 0; table-layout: auto }
  section :global(.squad :is(th, td)) { width: auto !important; padding-inline: 3px; font-size: 12px }
  section :global(.squad :is(th, td):last-child) { padding-left: 8px }
  section :global(.squad :is(th, th *)) { white-space: normal; vertical-align: top }

  section :global(.squad th button) {
    flex-direction: column;
    gap: 0;
    height: auto;
    margin: 0;
    padding: 0;
    font-size: inherit;
    text-align: inherit;
  }
}
