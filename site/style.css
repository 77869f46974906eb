@import "stet/look";

/* Blue is for what a lead has said. Amber and red are kept for where the pace would lead. */
@palette { color: #2b4c8c; gray: cool }

:root { --font-heading: Charter, "Bitstream Charter", "Iowan Old Style", Georgia, serif }

/* These show what people have typed, which may be one long word. */
hgroup, h1, h3, .to-do li > div, .card-title small, .thread, .empty p, .record td.wrap, .request-text {
  min-width: 0;
  overflow-wrap: anywhere;
}
.own-name { max-width: 8rem; overflow: hidden; text-overflow: ellipsis; white-space: nowrap }

/* A tone sets --tone, which a figure or a chart inside it is drawn in. */
.tone-plain { --tone: var(--foreground) }
.tone-neutral { --tone: var(--muted-foreground); --tone-mark: var(--input) }
.tone-primary { --tone: var(--primary-text); --tone-mark: var(--primary-text) }
.tone-success { --tone: var(--success); --tone-mark: var(--success-mark) }
.tone-warning { --tone: var(--warning); --tone-mark: var(--warning-mark) }
.tone-danger { --tone: var(--destructive); --tone-mark: var(--destructive) }
.stats, .unused-baseline, .waiting-request { margin-bottom: 1.5rem }
.figure { color: var(--tone, inherit) }

.unbroken { white-space: nowrap }  /* Keeps a number with its word. */

/* Six figures leave too little room for a date at the full size. */
.stats:has(> :nth-child(6)) .figure { font-size: 1.5rem }

.flag { display: inline-flex; align-items: center; gap: .3rem; font-size: .8125rem }

.card-grid > li { margin: 0 }
.card-grid {
  display: grid;
  grid-template-columns: repeat(auto-fill, minmax(min(100%, 21rem), 1fr));
  gap: 1rem;
  padding: 0;
  list-style: none;
}

/* The overview. A card's link covers the whole card. Cards that are side by side share four rows,
   for their titles, charts, figures and whatever follows, so each of those is level. */
.project-card {
  position: relative;
  display: grid;
  grid-row: span 4;
  grid-template: subgrid / minmax(0, 1fr);
  gap: 0;
}
.card-part { display: flex; flex-direction: column; gap: .5rem }
.project-card .chart { margin-block: .5rem }
.project-card dl + .card-part:not(:empty) { margin-top: .5rem }
.project-card:hover { border-color: var(--ring) }
.card-title { display: grid; grid-template-columns: 1fr auto; align-items: start; gap: 0 .75rem }
.project-card h3 { font-size: 1.125rem }
.project-card h3 a { color: inherit; text-decoration: none }
.project-card h3 a::after { content: ""; position: absolute; inset: 0; z-index: 1 }
.project-card dl { display: flex; justify-content: space-between; gap: .5rem; margin: 0 }
.project-card dl > :not(:last-child) { flex: none }
.project-card dt { font-size: .75rem; font-weight: normal; color: var(--muted-foreground) }
.project-card dd { margin: 0; font-size: .875rem; font-weight: 600 }
.project-card dd small { display: inline; font-weight: normal }
.project-card dl > :last-child { text-align: end }
.no-chart { grid-row: span 3; margin: auto; padding-block: 3rem }
.small-dot { width: .35rem; height: .35rem; border-radius: 50%; background: var(--primary-text) }
.flags { display: flex; flex-wrap: wrap; gap: .25rem 1rem }
.flags:empty { display: none }

/* With nine columns or more, the table has to be tighter for them all to stay in sight. */
@media (width >= 60rem) {
  .projects:has(th:nth-child(9)) {
    :is(th, td):not(:first-child) { padding-inline: .625rem .375rem }
    th button, .words { white-space: normal; line-height: 1.2; text-align: inherit }
    th button { height: auto; min-height: 1.75rem }  /* It has to grow with a heading that wraps. */
    th { padding-block: .25rem }
    td.wrap { min-width: 7.5rem }
  }
}

/* A project's screen. */
.beside {
  display: grid;
  grid-template-columns: minmax(0, 1fr) 23rem;
  align-items: start;
  gap: 1.25rem;
}
@media screen and (width >= 60rem) and (height >= 45rem) {
  .chart-panel { position: sticky; top: 4.25rem }
}
@media (width < 60rem) { .beside { grid-template-columns: minmax(0, 1fr) } }
.verdict { max-width: none }
.axis-title { margin-top: -.75rem; text-align: center }

/* The button is larger than the dot that it draws, so that it's easy to hit. Dots and question
   marks are raised above every button, so that a click goes to the one that's seen. */
button.dot {
  position: relative;
  display: grid;
  place-items: center;
  width: 1.25rem;
  height: 1.25rem;
  min-height: 0;
  padding: 0;
  border-radius: 50%;
  background: none;
}
.dot::before {
  content: "";
  z-index: 1;
  display: block;
  width: .55rem;
  height: .55rem;
  border-radius: 50%;
  background: var(--primary-text);
}
button.dot:hover, button.dot[aria-pressed=true] {
  background: color-mix(in srgb, var(--primary-text) 22%, transparent);
}
button.dot[aria-pressed=true] { box-shadow: 0 0 0 1.5px var(--primary-text) }

.question-mark {
  display: grid;
  place-items: center;
  width: 1rem;
  height: 1rem;
  border-radius: 50%;
  font-size: .6875rem;
  font-weight: 700;
  line-height: 1;
  background: var(--accent);
  color: var(--foreground);
}
.question-mark.unanswered { background: var(--warning); color: var(--card) }
.dot .question-mark { position: absolute; z-index: 2; bottom: calc(100% + .15rem) }

.forecast-panel > :nth-child(n + 3) { padding-top: 1rem; border-top: 1px solid var(--border) }
.other-questions { display: grid; grid-template-columns: minmax(0, 1fr); gap: .6rem }
.other-questions button {
  display: grid;
  grid-template-columns: minmax(0, 1fr);
  gap: 0;
  text-align: start;
}
.other-questions button span { overflow: hidden; text-overflow: ellipsis; white-space: nowrap }
.other-questions button:hover span { text-decoration: underline }

.selected-forecast { display: grid; gap: .25rem; overflow-wrap: anywhere }
.selected-forecast blockquote { margin: 0; padding: 0; border: 0; color: inherit }
.selected-forecast > p strong { margin-right: .6rem; font-size: 1.375rem }

.preview { padding: .75rem 1rem; border-radius: var(--radius); background: var(--muted) }
.waiting-request .request-text { flex: 1 1 18rem }
.selected-forecast > button { justify-self: start; margin-top: .5rem }
.log td .badge { margin-inline: .25rem 0 }
.people li { align-items: center; column-gap: .75rem }
.short-form { max-width: 28rem }

.doorway {
  display: grid;
  grid-template-columns: repeat(auto-fit, minmax(min(100%, 20rem), 1fr));
  align-content: center;
  align-items: center;
  gap: 2rem 5rem;
  max-width: 62rem;
  min-height: 100dvh;
  margin-inline: auto;
  padding: 1.5rem;
}
.doorway h1 { font-size: 2.5rem; line-height: 1.1 }

.sign-in { width: 100%; max-width: 24rem; margin-inline: auto }
.signed-out { visibility: hidden }
.sign-in-again { width: 26rem; border: 0; background: none; box-shadow: none }
.sign-in-again[open] { display: grid; gap: 1rem }
.sign-in-again > .row { order: -1 }
.sign-in-again::backdrop { background: var(--background) }
fieldset[name=code] { display: contents }
