@import "stet/look";

/* The page's colors are worked out from this one, which is the Copperbelt's copper. */
@palette { color: #b4501e; gray: warm }

.sign-in { width: 100%; max-width: 24rem; margin-inline: auto }
.signed-out { visibility: hidden }
.sign-in-again { width: 26rem; border: 0; background: none; box-shadow: none }
.sign-in-again[open] { display: grid; gap: 1rem }
.sign-in-again > .row { order: -1 }
.sign-in-again::backdrop { background: var(--background) }
.card:not(form) h2 { margin-block: 0 }
.short-form { max-width: 36rem }

/* A card that says where a survey stands, with the button that moves it on. */
.next-step {
  display: flex;
  flex-wrap: wrap;
  align-items: center;
  gap: 1rem 2rem;
  border-color: color-mix(in srgb, #d9982b 35%, var(--card));
  background: color-mix(in srgb, #d9982b 12%, var(--card));
}

.next-step > :first-child { display: grid; flex: 1 1 20rem; gap: .25rem }
.next-step p, .next-step small { margin: 0; max-width: 48rem }

.findings { margin: .75rem 0 0; padding: 0; list-style: none }

@media print { .not-printed { display: none } }
