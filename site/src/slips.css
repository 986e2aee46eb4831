.slip {
  display: grid;
  gap: .35rem;
  padding: 1rem;
  border: 1px dashed var(--muted-foreground);
  border-radius: var(--radius);
  break-inside: avoid;
}

.slip code { justify-self: start; font-size: 1.25rem; letter-spacing: .04em; user-select: all }
