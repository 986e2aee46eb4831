.surveys { display: grid; gap: .75rem; padding: 0; list-style: none }
.surveys li { margin: 0 }

.survey {
  display: grid;
  grid-template-columns: repeat(auto-fit, minmax(min(100%, 22rem), 1fr));
  align-items: center;
  gap: 1rem 2rem;
  color: inherit;
  text-decoration: none;
}

.survey:hover { border-color: var(--primary) }
.survey > div { display: grid; justify-items: start; gap: .3rem; overflow-wrap: anywhere }
