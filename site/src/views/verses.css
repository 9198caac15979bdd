.verses {
  display: flex;
  flex-wrap: wrap;
  align-items: center;
  justify-content: space-between;
  gap: 5px 8px;
  padding: 3px 8px;
  background: var(--card);
}

.verse { flex-direction: column; gap: 0; height: auto; padding: 2px 8px; font-size: 13px; line-height: 1.1 }
.verse small { color: inherit; font-size: 11px; font-weight: 400 }
.verse[aria-pressed="true"] { background: var(--primary); color: var(--primary-foreground); opacity: 1 }
.edits { display: flex; gap: 4px }
.edits button { padding-inline: 8px; font-size: 13px }

@media (max-width: 640px) {
  .verses { padding-block: 6px }
  .segmented, .edits { flex: 1 1 100%; flex-wrap: nowrap; min-width: 0 }
  .verse { flex: 1; min-width: 0; padding: 5px 0; font-size: 12px }
  .verse small { font-size: 10px; white-space: normal }
  .edits button { flex: auto; min-height: 34px }
}

/* The margin for scrolling can leave the stage narrower than any phone. */
@container (max-width: 300px) {
  .segmented, .edits { flex-wrap: wrap }
  .verse { flex-basis: 30% }
}
