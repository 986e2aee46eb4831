.sheets { display: grid; grid-template-columns: 16rem minmax(0, 1fr); align-items: start; gap: 2.5rem; margin-top: 2rem; scroll-margin-top: 5rem }
.sheets :global([role=tab]) { justify-content: start; text-align: start; white-space: normal; padding-inline: .6rem; margin-inline: 0 }
.sheets :global([role=tab][aria-selected=true]) { background: var(--muted); font-weight: 600 }

.guess {
  display: grid;
  grid-template-columns: minmax(0, 1fr) 14rem 5.5rem;
  align-items: center;
  gap: .5rem 1.25rem;
  padding-top: 1rem;
  border-top: 1px solid var(--border);
}

.guess .input input { text-align: end }
.guess > :global(.field-error) { grid-column: 1 / -1; text-align: end }
.guess .unset { opacity: .45 }

@media (max-width: 60rem) {
  .sheets { grid-template-columns: minmax(0, 1fr); gap: 1.5rem }
  .guess { grid-template-columns: minmax(0, 1fr) 5.5rem }
  .question { grid-column: 1 / -1 }
}
