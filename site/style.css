@import "stet/look";

/* The page's colors are worked out from this one, which is the Copperbelt's copper. */
@palette { color: #b4501e; gray: warm }

.sign-in { width: 100%; max-width: 24rem; margin-inline: auto }
.signed-out { visibility: hidden }
.sign-in-again { width: 26rem; border: 0; background: none; box-shadow: none }
.sign-in-again[open] { display: grid; gap: 1rem }
.sign-in-again > .row { order: -1 }
.sign-in-again::backdrop { background: var(--background) }
.sign-in-page { display: grid; place-items: center; min-height: 100dvh; padding: 1rem }
.short-form { max-width: 36rem }
