.front-door { display: grid; grid-template-columns: 1fr 1fr; min-height: 100dvh }
.form { display: grid; place-content: center stretch; gap: 1rem; padding: 1.5rem 1rem }

.pitch {
  display: grid;
  align-content: center;
  gap: 1rem;
  padding: clamp(1.5rem, 6vw, 5rem);
  background: radial-gradient(circle at 15% 20%, #5a2c14, #1b1512 65%);
  color: var(--foreground);
}

.pitch > :global(svg) { width: 3rem; height: 3rem; color: #ff9a62 }
.pitch h1 { font-size: clamp(1.75rem, 4vw, 3rem); line-height: 1.1; margin: 0 }
.pitch p { max-width: 28rem; font-size: 1.15rem }

figure { max-width: 28rem; margin: 2rem 0 0 }
figcaption { margin-bottom: .5rem; font-size: .95rem }
path { fill: none }
.track { stroke: #5d524b; stroke-width: 2 }
.gap { stroke: #b45a36; stroke-width: 7 }
.ring { fill: #1b1512; stroke: var(--foreground); stroke-width: 2.5 }
.dot { fill: #ff8e6e }
text { fill: var(--muted-foreground); font-size: 13px; text-anchor: middle }
.figure { fill: var(--foreground); font-size: 20px; font-weight: 700 }

@media (max-width: 48rem) {
  .front-door { grid-template: auto 1fr / 1fr }
  .form { align-content: start }
}
