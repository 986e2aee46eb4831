.finding-fix {
  display: flex;
  flex-wrap: wrap;
  align-items: center;
  gap: .25rem .5rem;
  margin-top: .5rem;
  padding: .5rem .75rem;
  border-radius: var(--radius);
  background: var(--muted);
  overflow-wrap: anywhere;
}

.finding-fix small { margin: 0 }
.raise { display: inline-flex; margin-top: .5rem; font-size: .85rem }
