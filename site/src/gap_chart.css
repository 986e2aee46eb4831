.gap, .legend, .surprise { --tone: light-dark(#3f6f78, #8fc1ca) }
.worse { --tone: light-dark(#c2371b, #ff8e6e) }

/* The track has a tick at every 25%. */
.gap {
  position: relative;
  height: 1.25rem;
  min-width: 8rem;
  margin-inline: .5rem;
  direction: ltr;
  background:
    linear-gradient(var(--border) 0 0) center / 100% 2px no-repeat,
    linear-gradient(90deg, var(--border) 2px, transparent 0) 0 50% / calc(25% - .5px) .6rem repeat-x;
}

.gap, .legend { print-color-adjust: exact }
.gap > span { position: absolute; top: 50%; translate: -50% -50% }
.gap > .span { height: 6px; translate: 0 -50%; background: color-mix(in srgb, var(--tone) 50%, var(--card)) }

.ring, .dot { display: inline-block; border-radius: 50% }
.ring { width: 1.05rem; height: 1.05rem; border: 2px solid var(--foreground); background: var(--card) }
.dot { width: .9rem; height: .9rem; background: var(--tone) }

.legend { max-width: none; display: flex; flex-wrap: wrap; gap: .35rem 1.5rem; color: var(--muted-foreground); font-size: .85rem }
.legend > span { display: inline-flex; align-items: center; gap: .4rem }

.surprise { color: var(--tone); font-variant-numeric: tabular-nums; text-align: end }
