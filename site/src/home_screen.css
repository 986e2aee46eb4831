.surveys { display: grid; gap: .75rem; padding: 0; list-style: none }
.surveys li { margin: 0 }

.survey {
  display: grid;
  grid-template-columns: minmax(0, 1fr) 30rem 10rem;
  align-items: center;
  gap: 1rem 2rem;
  color: inherit;
  text-decoration: none;
}

.survey:hover, .wanted { border-color: var(--primary) }
.survey > :global(*) { margin: 0 }
.survey h2 { overflow-wrap: anywhere }
.survey p { margin-top: .2rem }
.prompt { width: 100% }

@media (max-width: 64rem) {
  .survey { grid-template-columns: minmax(0, 1fr) }
  .prompt { min-height: 2.75rem }
}
