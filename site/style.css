@import "stet/look";

@palette { color: #1f6650; gray: warm }

:root {
  --font-heading: "Iowan Old Style", "Palatino Linotype", Charter, Georgia, serif;
  --font-size: 15px;
  --owing: #cf8f2e;
}

/* Signing in */
.welcome {
  display: grid;
  grid-template-columns: repeat(auto-fit, minmax(min(20rem, 100%), 1fr));
  place-content: center;
  align-items: center;
  gap: 2.5rem 4rem;
  max-width: 62rem;
  min-height: 100dvh;
  margin-inline: auto;
  padding: 2rem 1.25rem;
}
.welcome h1 { font-size: clamp(1.9rem, 4vw, 2.75rem); line-height: 1.15 }
.welcome ol { display: grid; gap: 0.5rem; color: var(--muted-foreground); font-size: 1.05rem }
.wordmark { display: flex; align-items: center; gap: 0.5rem; color: var(--primary-text); font-size: 1.2rem; font-weight: 600 }
.sign-in { width: 100%; max-width: 24rem; margin-inline: auto }
.sign-in button { width: 100% }
.signed-out { visibility: hidden }
.sign-in-again { width: 26rem; border: 0; background: none; box-shadow: none }
.sign-in-again[open] { display: grid; gap: 1rem }
.sign-in-again > .row { order: -1 }
.sign-in-again::backdrop { background: var(--background) }
fieldset[name=code] { display: contents }

/* The frame */
.signed-in { flex-wrap: nowrap }
.signed-in a { display: flex; flex: 1; align-items: center; gap: 0.5rem; min-width: 0; color: inherit; text-decoration: none }
.signed-in .wide-only { overflow: hidden; text-overflow: ellipsis; white-space: nowrap }

/* Long words. One is split only if it's too long for its card. So text that has something beside it
   keeps the width of its longest word, and its row wraps when that leaves too little room. */
main { overflow-wrap: anywhere }
main > .columns { --column-width: 18rem }
main :is(hgroup, .next-step) > p { max-width: none }
.who > :last-child, .list > li > div, .timeline li > :first-child, .queue li > a {
  flex: 1;
  min-width: auto;
  max-width: 100%;
  overflow-wrap: break-word;
}
@media (width <= 48rem) {
  .data-table td:first-child { min-width: auto; max-width: 100%; overflow-wrap: break-word }
  .data-table td.name { display: flex; flex-wrap: wrap; column-gap: 0.5rem; padding-inline-start: 0 }
  .data-table td.name::before { margin-inline-start: 0 }
}

/* Parts that several screens have */
.cards { display: grid; grid-template-columns: repeat(auto-fill, minmax(min(18rem, 100%), 1fr)); gap: 1rem; padding: 0; list-style: none }
.cards > .card { display: flex; flex-direction: column; gap: 0.75rem; margin: 0 }
:is(.cards, .queue, .timeline, .next-step, .sections) :is(p, h2, h3) { margin: 0 }
.cards footer { margin-block-start: auto }
.who { display: flex; flex-wrap: wrap; align-items: center; gap: 0.4rem 0.75rem; min-width: 0 }
.who small { display: block; color: var(--muted-foreground) }
.contact { display: inline-flex; align-items: center; gap: 0.4rem; width: fit-content; text-decoration: none }
.contact svg { flex: none }
dialog hgroup { overflow-wrap: anywhere }
.trades { --gap: 0.35rem }
.form-width { width: 100%; max-width: 32rem }
.trades-field { display: grid; gap: 0.35rem }
main form > footer { padding-block-start: 0; border: 0 }
.field-pair { --column-width: 11rem; --gap: 1rem }

/* Your referrals */
.book { display: block; max-width: none }

/* One referral */
.typed { white-space: pre-wrap }
.next-step {
  display: flex;
  flex-wrap: wrap;
  align-items: center;
  justify-content: space-between;
  gap: 0.75rem 1.5rem;
  padding: 1rem 1.25rem;
  border-radius: var(--radius);
  background: color-mix(in oklab, var(--primary) 9%, var(--background));
}
.next-step > p { font-weight: 500 }
.next-step :is(button, .button):not(.primary) { background: var(--card); box-shadow: inset 0 0 0 1px var(--input) }
.next-step > .row:empty { display: none }
.follow-up { padding-inline: 1.25rem }
.timeline { display: grid; grid-template-columns: minmax(0, 1fr); gap: 0; padding: 0 0.3rem; list-style: none }
.timeline li {
  position: relative;
  display: flex;
  flex-wrap: wrap;
  gap: 0.35rem 1rem;
  margin: 0;
  padding-block-end: 1rem;
  padding-inline-start: 1.1rem;
}
.timeline li::before, .timeline li:not(:last-child)::after { content: ""; position: absolute }
.timeline li::before { inset-inline-start: -0.3rem; top: 0.4rem; width: 0.6rem; height: 0.6rem; border-radius: 50%; background: var(--input) }
.timeline li::after { inset-inline-start: -0.5px; inset-block: 1rem -0.4rem; width: 1px; background: var(--border) }
.timeline li.won::before { background: var(--primary-text) }
.timeline time { font-size: 0.85rem }
.note { width: 100%; padding: 0.5rem 0.75rem; border-radius: var(--radius); background: var(--muted) }

/* Referring */
.trade-choices { --gap: 0.5rem }
.trade-choices button { border-radius: 2rem }
.trade-choices [aria-pressed=true] { border-color: var(--primary); background: var(--primary); color: var(--primary-foreground) }
.suggestions { --gap: 0.6rem }
.suggestion {
  display: flex;
  flex-wrap: wrap;
  align-items: center;
  gap: 0.4rem 0.75rem;
  width: 100%;
  padding: 0.8rem 1rem;
  border: 1px solid var(--border);
  border-radius: var(--radius);
  background: var(--card);
  cursor: pointer;
}
.suggestion:has(:checked) { border-color: var(--primary-text); box-shadow: 0 0 0 1px var(--primary-text) }
.suggestion .who { display: contents }
.suggestion .who > :last-child { flex-basis: 6.5rem }
.suggestion > .badge { margin-inline-start: auto }
.suggestion .about { width: 100%; padding-inline-start: 1.9rem; color: var(--muted-foreground) }

/* Balances */
.seesaws { margin: 0; padding: 0; list-style: none }
.seesaw {
  display: grid;
  grid-template: "who them you debt" / 14rem 1fr 1fr 7rem;
  align-items: center;
  gap: 0.5rem 2px;
  margin: 0;
  padding-block: 0.75rem;
  border-block-end: 1px solid var(--border);
}
.seesaw.legend { color: var(--muted-foreground); font-size: 0.85rem }
.seesaw.legend span, .seesaw .number { padding-inline: 0.5rem }
.seesaw .who { grid-area: who }
.seesaw .badge { grid-area: debt; justify-self: end }
.from-them, .from-you { display: flex; align-items: center }
.from-them { grid-area: them; flex-direction: row-reverse }
.from-you { grid-area: you }
.bar { height: 1.1rem; border-radius: 3px; background: var(--primary) }
.from-them .bar { background: var(--owing) }
@media (width < 60rem) {
  .seesaw { grid-template: "who who debt" "them you you" / calc(50% - 1px) 1fr auto }
  .seesaw.legend { grid-template: "them you" / 1fr 1fr }
}

/* The first screen */
.overview { display: grid; gap: 2rem 2.5rem; align-items: start; margin-block-start: 2.25rem }
@media (width >= 64rem) {
  .overview { grid-template-columns: 3fr 2fr }
}
.sections { gap: 2rem; min-width: 0 }
.sections ul { margin: 0 }
#news small { white-space: normal }
#news time { white-space: nowrap }
.sections > section { display: grid; grid-template-columns: minmax(0, 1fr); gap: 0.75rem }
.sections header { display: flex; align-items: baseline; justify-content: space-between }
.queue { display: grid; grid-template-columns: minmax(0, 1fr); gap: 0.6rem; padding: 0; list-style: none }
.queue li { position: relative; display: flex; flex-wrap: wrap; align-items: center; gap: 0.15rem 1rem; margin: 0; padding: 0.8rem 1rem }
.queue li:hover { border-color: var(--primary-text) }
.queue li.needs-answer { border-inline-start: 3px solid var(--owing) }
.queue a { color: inherit; font-weight: 600; text-decoration: none }
.queue a::after { content: ""; position: absolute; inset: 0 }
.queue :is(p, small) { width: 100%; overflow: hidden; text-overflow: ellipsis; white-space: nowrap }
