.ballot, .thanks { width: 100%; max-width: 40rem; margin-inline: auto }
.ballot { gap: .75rem }
.ballot > p { text-align: center }

.yes-or-no { display: grid; grid-template-columns: 1fr 1fr; gap: .5rem .75rem }
.yes-or-no > :global(.topic), .yes-or-no > p { grid-column: 1 / -1 }
.yes-or-no > p { margin-bottom: .25rem; font-size: 1.15rem; line-height: 1.35 }

/* These are big enough for tired hands. Yes and No look alike, so that neither seems expected. */
.yes-or-no button, .send { width: 100%; min-height: 3.25rem; font-size: 1.1rem }
.yes-or-no button[aria-pressed=true] { background: var(--foreground); color: var(--background) }

/* With no signal, a phone that's passed on would otherwise show the answers until that came back. */
.ballot[aria-busy] .yes-or-no { display: none }

.thanks { display: grid; justify-items: center; gap: .75rem; padding-block: 2.5rem; text-align: center }
.thanks > :global(svg) { width: 3rem; height: 3rem; color: var(--primary-text) }
