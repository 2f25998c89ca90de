@import "stet/look";

/* Blueprint blue, and a tighter spacing than usual, for people who read tables all day. */
@palette { color: #1d4f91; gray: cool }

:root {
  --radius: 6px;
  --spacing: 3.75px;
  --navy: #10294b;
  --selected: light-dark(#dfeafa, #1c3150);

  /* These mark a quantity that goes up or down. Neither is good or bad, so they aren't green and red. */
  --more: light-dark(#0b6b7a, #5fcbdc);
  --less: light-dark(#a8480b, #f5a867);
}

.top-bar, .top-bar nav { background: var(--navy) }
.top-bar { color: var(--foreground); --muted-foreground: #b9c8de }
.top-bar nav a:is([aria-current], :hover) { background: rgb(255 255 255 / 0.13) }
.top-bar nav .badge { background: #f5c869; color: var(--navy); font-weight: 600 }
.account-link { max-width: 22vw; overflow: hidden; text-overflow: ellipsis; white-space: nowrap }

.sign-in { width: 100%; max-width: 24rem; margin-inline: auto }
.signed-out { visibility: hidden }
.sign-in-again { width: 26rem; border: 0; background: none; box-shadow: none }
.sign-in-again[open] { display: grid; gap: 1rem }
.sign-in-again > .row { order: -1 }
.sign-in-again::backdrop { background: var(--background) }
fieldset[name=code] { display: contents }

.reference { font-weight: 600; font-variant-numeric: tabular-nums; white-space: nowrap }
.measured { font-variant-numeric: tabular-nums; white-space: nowrap }
.unit { display: inline-block; min-width: 1.4em; text-align: start; font-weight: 400; color: var(--muted-foreground) }
.full-width { max-width: none }
.more { color: var(--more) }
.less { color: var(--less) }
.stats dd:first-of-type { font-size: 1.4rem }
.ledger { display: flex; flex-wrap: wrap }
.ledger > div { flex: 0 1 auto; min-width: 6rem }

/* This is for text that a person typed, whose line breaks matter. */
.typed { white-space: pre-line; overflow-wrap: anywhere }
.wide-dialog { width: 48rem }
.pasted { min-height: 10rem; max-height: 50vh; white-space: pre }
.against-bill { margin-inline-end: auto; align-self: center; font-weight: 600 }
