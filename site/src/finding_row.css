.finding {
  display: grid;
  grid-template-columns: minmax(0, 1fr) minmax(0, 22rem) 4.5rem;
  align-items: center;
  gap: .5rem 1.5rem;
  margin: 0;
  padding-block: .75rem;
  border-top: 1px solid var(--border);
  break-inside: avoid;
}

.finding :global(.surprise) { font-size: 1.35rem }
.figures small { color: var(--muted-foreground); margin-inline: .5rem }
.figures :global(b) { color: var(--foreground) }
.last-time { margin-inline: .5rem; color: var(--muted-foreground); font-size: .8125rem }

/* A survey's title can break anywhere, but its figure stays whole. */
.last-figure { overflow-wrap: anywhere }
.last-figure > span { white-space: nowrap }

@media (max-width: 48rem) {
  .finding { grid-template-columns: minmax(0, 1fr) auto }
  .figures { grid-column: 1 / -1; grid-row: 2 }
}
