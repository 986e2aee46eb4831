.fix { display: grid; grid-template-columns: minmax(0, 1fr); gap: .6rem; overflow-wrap: anywhere; break-inside: avoid }
.fix > *, .fix p { margin: 0; max-width: none }
.fix h2 { font-size: 1.15rem; white-space: pre-line }
.badges { --gap: .4rem }

.terms { display: grid; grid-template-columns: repeat(auto-fit, minmax(8rem, 1fr)); gap: .5rem 1rem }
.terms dt { color: var(--muted-foreground); font-size: .8rem; font-weight: 400 }
.terms dd { margin: 0; font-weight: 600 }

.history { display: grid; gap: .5rem; padding: .75rem 0 0; border-top: 1px solid var(--border); list-style: none }
.history li { margin: 0; padding-inline-start: .75rem; border-inline-start: 3px solid var(--border) }
.history p { font-size: .9rem; white-space: pre-line }
.history small { margin: 0 }
