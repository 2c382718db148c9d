@import "stet/look";

/* Tractor green, with a harvest gold for the nights that people would rather not work. */
@palette { color: #2f6b3c; gray: warm }

:root {
  --hottest: light-dark(#f0b429, #855c06);
  --cover: light-dark(#2563a8, #7db4f0);
  --night: #101f2b;
  --moonlight: #f6ecc9;
  --font-heading: Charter, "Bitstream Charter", Cambria, Georgia, serif;
}

/* Signing in */
.doorway { display: grid; grid-template-columns: 1fr 1fr; min-height: 100dvh }
.doorway > aside {
  display: flex;
  flex-direction: column;
  gap: 1rem;
  padding: 3rem 3rem 28vw;
  color: var(--moonlight);
  background: var(--night) url(./field.svg) bottom / 100% no-repeat;
}
.doorway .brand { display: flex; align-items: center; gap: .5rem; margin-bottom: auto; color: inherit; font-weight: 600 }
.doorway .pitch { font: 600 clamp(1.6rem, 3.4vw, 3rem) / 1.1 var(--font-heading) }
.doorway > main { place-self: center; width: min(100%, 27rem); padding: 1.5rem }
@media (width < 48rem) {
  .doorway { grid-template: auto 1fr / 1fr }
  .doorway > aside { padding: 1.5rem 1.5rem 45vw }
  .doorway > main { align-self: start }
}
.sign-in { width: 100%; max-width: 24rem; margin-inline: auto }
.signed-out { visibility: hidden }
.sign-in-again { width: 26rem; border: 0; background: none; box-shadow: none }
.sign-in-again[open] { display: grid; gap: 1rem }
.sign-in-again > .row { order: -1 }
.sign-in-again::backdrop { background: var(--background) }
fieldset[name=code] { display: contents }

/* Forms */
.compact { max-width: 38rem }
.pair { display: grid; grid-template-columns: repeat(auto-fit, minmax(13rem, 1fr)); gap: 1rem }
.bare { min-width: 0; margin: 0; padding: 0; border: 0 }
form > footer > a { align-self: center; margin-inline-end: auto }
hgroup > p { max-width: none }
.hint { display: block; overflow-wrap: anywhere; margin-top: .25rem; color: var(--muted-foreground) }

/* The first screen */
.season-card { --gap: .6rem; position: relative; min-height: 10rem; padding-inline-start: 19.5rem }
.season-card::before {
  content: "";
  position: absolute;
  inset-block: 0;
  inset-inline-start: 0;
  width: 18rem;
  border-start-start-radius: inherit;
  border-end-start-radius: inherit;
  background: var(--night) url(./field.svg) bottom / cover no-repeat;
}
@media (width < 48rem) {
  .season-card { padding: 7.5rem 1rem 1rem }
  .season-card::before { width: 100%; height: 6.5rem; border-start-end-radius: inherit; border-end-start-radius: 0; background-position-y: 55% }
}
.season-card > header { flex-wrap: nowrap; align-items: start }
.season-card .badge { flex: none }
.season-card h2 { font: 600 1.35rem / 1.2 var(--font-heading) }
.season-card:hover { border-color: var(--primary) }
.season-card h2 a { color: inherit; text-decoration: none }
.season-card h2 a::after { content: ""; position: absolute; inset: 0 }
.steps { display: grid; grid-template-columns: repeat(auto-fit, minmax(15rem, 1fr)); gap: 1.5rem; max-width: none; padding: .5rem 0 0; list-style: none; color: var(--muted-foreground) }
.steps li { position: relative; margin: 0; padding-inline-start: 2.75rem; counter-increment: step }
.steps li::before { content: counter(step); position: absolute; inset-inline-start: 0; width: 2rem; border-radius: 50%; background: var(--hottest); color: var(--foreground); font: 600 1.1rem / 2rem var(--font-heading); text-align: center }
.steps strong { display: block; color: var(--foreground) }

/* A season's frame */
.note { max-width: 46rem; white-space: pre-line; overflow-wrap: anywhere }
.season-tabs { display: flex; gap: 1.5rem; overflow-x: auto; box-shadow: inset 0 -1px var(--border) }
.season-tabs a { padding-block: .6rem; border-bottom: 2px solid transparent; color: var(--muted-foreground); font-weight: 500; text-decoration: none }
.season-tabs a[aria-current] { border-color: var(--primary); color: var(--foreground) }

/* Machines sold */
.sales-line { display: grid; grid-template-columns: 1fr 7rem 4rem; align-items: center; gap: .25rem .75rem }
.sales-line > :is(output, strong), .sales-line input { text-align: end; font-variant-numeric: tabular-nums }
.sales-line > :not(input, output, strong, span) { grid-column: 1 / -1; order: 1 }

/* The steps of a season */
.phases { display: flex; flex-wrap: wrap; align-items: center; gap: .25rem; margin: 0; padding: 0; list-style: none; color: var(--muted-foreground); font-size: .875em }
.phases li { margin: 0; padding: .2rem .7rem; border-radius: 1rem; background: var(--muted) }
.phases [aria-current] { background: var(--primary); color: var(--primary-foreground); font-weight: 600 }

/* A calendar, with a panel beside it */
.with-panel { display: grid; grid-template-columns: minmax(0, 1fr) 19rem; align-items: start; gap: 1.5rem; max-width: none }
.with-panel aside .card > :is(button, .button), aside.card > :is(button, .button), aside .card > form > button, aside.card > form > button { width: 100% }
@media (width < 62rem) { .with-panel { grid-template-columns: minmax(0, 1fr) } }
.calendar { display: grid; grid-template-columns: repeat(7, minmax(0, 1fr)); gap: .375rem }
.weekday { padding-inline: .5rem; color: var(--muted-foreground); font-size: .8em; font-weight: 600; text-transform: uppercase; letter-spacing: .04em }
.night { display: flex; flex-direction: column; gap: .25rem; min-height: 4rem; padding: .5rem; border: 1px solid var(--border); border-radius: var(--radius); background: var(--card) }
.night time { font-size: .875em; font-weight: 600; white-space: nowrap }
@media (width < 40rem) {
  .calendar { gap: .1875rem }
  .weekday { padding: 0; text-align: center }
  .night { padding: .25rem .125rem; text-align: center }
  .night time { font-size: .75em }
}
.night.scored, .night.open { background: color-mix(in srgb, var(--card), var(--hottest) var(--heat)) }
.figure { color: var(--muted-foreground) }
.figure strong { color: var(--foreground); font: 600 2.25rem / 1.1 var(--font-heading) }
.figure.danger, .figure.danger strong { color: var(--destructive) }
progress { width: 100% }

/* Scoring */
.stepper { display: flex; flex-wrap: wrap; align-items: center }
.stepper input { flex: 1; width: 0; min-width: 0; padding-inline: 0; border-color: transparent; background: none; box-shadow: none; font-size: 1.15rem; font-weight: 600; text-align: center }
.stepper > :not(input, button) { order: 1; width: 100%; font-size: .75em; overflow-wrap: anywhere }
.stepper input:hover { border-color: var(--input) }
.stepper input::placeholder { font-weight: 400; opacity: .6 }
.shortcuts { --gap: .5rem }
@media (width >= 62rem) { form.with-panel > aside { position: sticky; top: 4.5rem } }
@media (width < 62rem) {
  /* The points that are left stay in view while the calendar scrolls. */
  form.with-panel { display: flex; flex-direction: column; align-items: stretch }
  form.with-panel > aside { display: contents }
  .purse { position: sticky; z-index: 1; top: 3.2rem; order: -1; display: grid; grid-template-columns: 1fr auto; align-items: center; gap: .25rem 1rem; padding: .75rem }
  .with-panel aside .purse > button { width: auto }
  .purse > :nth-child(n + 3) { grid-column: 1 / -1 }
  .purse .figure strong { font-size: 1.5rem }
}
@media (width < 48rem) { .stepper button { display: none } }

/* Claiming */
.figures > div { padding-top: 0; border-top: 0 }
.with-panel aside .card:has(.list) { --gap: .5rem }
.figures .name { font-size: 1.15rem; overflow-wrap: anywhere }
button.night { align-items: stretch; gap: 0; min-width: 0; font: inherit; text-align: start; cursor: pointer }
button.night:hover { border-color: var(--foreground) }
.night strong { font: 600 1.4rem / 1.3 var(--font-heading) }
.night strong::after { content: " cr"; font: 400 .7rem var(--font-sans) }
button.night small { overflow: hidden; color: inherit; font-size: .78em; text-overflow: ellipsis; white-space: nowrap }
.night.taken, .night.missed { border-color: transparent; background: var(--muted); color: var(--muted-foreground) }
.night.mine { border-color: transparent; background: var(--primary); color: var(--primary-foreground) }
.night.offered, .legend .offered::before { border: 1px dashed var(--cover); background: color-mix(in srgb, var(--card), var(--cover) 14%) }
.cover-wanted { border-color: var(--cover) }
button.night.missed small { color: var(--destructive) }
.night.over { opacity: .65 }
.night[aria-current] { box-shadow: 0 0 0 2px var(--background), 0 0 0 4px var(--foreground) }
.legend { display: flex; flex-wrap: wrap; gap: .25rem 1.25rem; max-width: none; font-size: .875em }
.legend span::before { content: ""; display: inline-block; width: .85em; height: .85em; margin-inline-end: .4em; border: 1px solid var(--border); border-radius: 3px; vertical-align: -.1em }
.legend .open::before { width: 2.5em; background: linear-gradient(to right, var(--card), var(--hottest)) }
.legend .mine::before { background: var(--primary) }
.legend .taken::before { background: var(--muted) }
.night-dialog { width: 26rem; margin-top: 12dvh; max-height: 84dvh }
.night-dialog header { display: flex; justify-content: space-between; align-items: start; gap: 1rem }
.night-dialog :is(.stack, form) > button { width: 100% }
.breakdown { margin: 0; padding: .75rem 1rem; border-radius: var(--radius); background: var(--muted); list-style: none; font-variant-numeric: tabular-nums }
.breakdown li { display: flex; justify-content: space-between; gap: 1rem; margin: 0; padding-block: .2rem }
.breakdown li:last-child { margin-top: .3rem; padding-top: .5rem; border-top: 1px solid var(--border) }
@media (width < 40rem) {
  button.night { text-align: center }
  .night strong { font-size: 1.1rem }
  .night strong::after { content: none }
button.night small { font-size: .65em }
}

/* The deal */
.deal-due { display: flex; flex-wrap: wrap; align-items: center; justify-content: space-between; gap: .5rem 1rem }
.wishing { display: grid; grid-template-columns: minmax(0, 1fr) 24rem; align-items: start; gap: 1rem 1.5rem; max-width: none }
/* The total and the button stay in view while a long list scrolls. */
.wish-total { position: sticky; z-index: 2; top: 3.2rem; grid-column: 1 / -1; display: grid; grid-template-columns: auto 1fr auto; align-items: center; gap: .25rem 1.5rem; padding: .75rem 1rem }
.wish-total > * { margin: 0 }
.wish-total .figure strong { font-size: 1.5rem }
:is(.wishing, .wish-total) > :nth-child(n + 4) { grid-column: 1 / -1 }
.wishes { -webkit-tap-highlight-color: transparent }
.wish { flex: 1; display: grid; grid-template-columns: 2rem minmax(0, 1fr) auto auto; align-items: center; gap: .25rem; min-width: 0 }
@media (width < 62rem) { .wishing { grid-template-columns: minmax(0, 1fr) } }
@media (width < 40rem) {
  .wish-total { gap: .25rem .75rem; padding: .5rem .75rem; font-size: .8em }
  .wish-total .figure strong { display: block }
}
.deal-rules { scroll-margin-top: 4.5rem }
.deal-rules li + li { margin-top: .6rem }

/* Work that wasn't handed in. There may be hundreds of scores, and they mustn't push the calendar away. */
main > .draft { padding: 1rem; border: 1px solid var(--warning); border-radius: var(--radius) }
.draft dl { display: grid; grid-template-columns: max-content 1fr; align-items: baseline; gap: .2rem 1rem; max-height: 5.5rem; overflow: auto }
.draft dl > * { margin: 0 }

/* Activity */
.activity { max-width: 46rem }
.activity li { flex-wrap: nowrap; align-items: center }
.activity time { flex: none; font-size: .875em }

/* Dealers */
.dealers tr:has(.is-me) { --row-background: color-mix(in srgb, var(--card), var(--primary) 9%); font-weight: 600 }
.balance { display: inline-grid; vertical-align: top; grid-template-columns: 7rem 5rem; align-items: center; gap: .5rem }
