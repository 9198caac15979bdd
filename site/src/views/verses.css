.verses {
  display: flex;
  flex-wrap: wrap;
  align-items: center;
  justify-content: space-between;
  gap: 5px 8px;
  padding: 5px 8px;
  background: var(--card);
}

.verse { gap: 5px; padding-inline: 7px }
.verse small { color: inherit; font-size: 12px; font-weight: 400 }
.verse[aria-pressed="true"] { background: var(--primary); color: var(--primary-foreground) }
.edits { display: flex; gap: 4px }
.edits button { padding-inline: 8px; font-size: 13px }

@media (max-width: 640px) {
  .segmented, .edits { flex: 1 1 100%; flex-wrap: nowrap; min-width: 0 }
  .verse { flex: 1; flex-direction: column; gap: 0; min-width: 0; height: auto; padding: 3px 0; line-height: 1.15 }
  .verse small { font-size: 10px; white-space: normal }
  .edits button { flex: auto; min-height: 34px }
}
