.note, .row, form { margin-top: .75rem }
.note { padding: .75rem 1rem; border-radius: var(--radius); background: var(--muted) }
.note small { margin-top: .25rem }
.note p { max-width: none; white-space: pre-line; overflow-wrap: anywhere }
