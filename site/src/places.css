.place { break-inside: avoid }
.place > header { display: flex; flex-wrap: wrap; align-items: center; gap: .75rem }
.place > header > div { flex: 1 }

.rank {
  display: grid;
  place-items: center;
  width: 2.4rem;
  height: 2.4rem;
  border-radius: 50%;
  background: var(--foreground);
  color: var(--background);
  font-size: 1.1rem;
  font-weight: 700;
  print-color-adjust: exact;
}
.place > header small { margin: 0 }
