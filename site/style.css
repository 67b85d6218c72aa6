@import "stet/look";

/* Nigerian green, with the gold of an early sun. */
@palette { color: #0a7a4b; gray: warm }

:root {
  --radius: 0.7rem;
  --font-size: 15px;
  --font-heading: "Iowan Old Style", Charter, Georgia, "Liberation Serif", serif;
  --sun: #ffc53d;
  --night: #06301f;
}

h1 { font-size: 2rem }
h2 { font: 700 1.4rem/1.25 var(--font-heading) }
.brand svg { color: var(--sun) }
.short-form { max-width: 30rem }
.problem { max-width: 36rem; margin: 2rem auto; padding-inline: 0.5rem }
.problem .banner.sunrise { --size: 2.5rem; margin-bottom: 0 }
.problem .banner h1 { font-size: 1.7rem }

/* These space their parts with a gap, so the look's margins would double it. */
:is(.sunrise, .script, .day, .meter, .entry, .entry .grows, .suggestion, .airtime, .pieces > li, .on-air > header, .cue, .hint) > :where(:not(dialog)) { margin-block: 0 }
form > .hint { margin-block: 0 }

/* The sun comes up in the corner of a green sky. */
.sunrise {
  --halo: rgb(255 197 61 / 0.16);
  --size: 7rem;
  color: #fff;
  border: 0;
  background:
    radial-gradient(circle at 86% 104%, var(--sun) var(--size), transparent calc(var(--size) + 1px)),
    radial-gradient(circle at 86% 104%, var(--halo) calc(var(--size) * 1.4), transparent calc(var(--size) * 1.4 + 1px)),
    radial-gradient(circle at 86% 104%, var(--halo) calc(var(--size) * 1.85), transparent calc(var(--size) * 1.85 + 1px)),
    linear-gradient(120deg, var(--night), #0a6a41);
}
.sunrise h1 { color: inherit; line-height: 1.1 }
.sunrise > p { max-width: 32rem; color: #dff3e7 }
.banner.sunrise { display: grid; margin-bottom: 2rem; gap: 0.75rem; padding: 2.25rem; border-radius: calc(var(--radius) * 1.5) }
.banner h1 { font-size: 2.5rem }

.welcome { display: grid; grid-template-columns: 1.2fr 1fr; align-items: center; min-height: 100dvh }
.welcome .sunrise { --size: 10rem; display: grid; gap: 1.25rem; align-content: center; align-self: stretch; padding: 4rem 4rem 10rem }
.welcome h1 { font-size: 3.5rem }
.welcome .sunrise > p { font-size: 1.15rem }
.welcome .sunrise > .station { display: flex; gap: 0.5rem; align-items: center; font-weight: 600; color: var(--sun) }

/* The front page */
.days { display: grid; gap: 1rem; grid-template-columns: repeat(auto-fill, minmax(min(100%, 19rem), 1fr)); align-items: start }
.day { display: grid; margin: 0; padding: 0; overflow: hidden }
.day h3 { padding: 0.7rem 1.25rem; font: 700 1.1rem var(--font-heading); color: var(--primary-text); background: var(--selected) }
.day ul { padding: 0; list-style: none }
.day li { --gap: 0.6rem; position: relative; margin: 0; padding: 1rem 1.25rem }
.day li + li { border-top: 1px solid var(--border) }
.day li:has(.cover):hover { background: var(--muted) }
.cards { display: grid; gap: 1rem; grid-template-columns: repeat(auto-fill, minmax(min(100%, 19rem), 1fr)); margin: 0; padding: 0; list-style: none }
.cards > li { margin: 0 }
.time { font-size: 1.3rem; font-variant-numeric: tabular-nums }

.pair { display: grid; grid-template-columns: 1fr 1fr; gap: 1rem }
.hint { font-size: 0.875rem }
form footer .start { margin-inline-end: auto }

/* A link that covers its card. */
.card:has(.cover) { position: relative }
.card:has(.cover):hover { border-color: var(--ring) }
.cover:not(.button) { font-weight: 600; color: inherit; text-decoration: none }
.cover::after { content: ""; position: absolute; inset: 0 }

/* Airtime, and the list of segments */
.meter { display: grid; gap: 0.35rem; font-size: 0.875rem; font-variant-numeric: tabular-nums }
.track { display: flex; height: 0.5rem; overflow: hidden; border-radius: 1rem; background: var(--accent) }
.track > * { background: var(--success-mark); transition: width 0.3s }
.tight .track > * { background: var(--warning-mark) }

.segments { display: grid; gap: 0.6rem; margin-bottom: 0; padding: 0; list-style: none }
.segments > li { display: grid; grid-template-columns: auto 1fr 15rem; gap: 0.75rem 1rem; align-items: center; margin: 0; padding: 0.8rem 1rem }
.segments .cover { margin-inline-end: 0.6rem }
.calendar { display: grid; justify-items: center; width: 3.2rem; padding: 0.35rem 0; border-radius: var(--radius); line-height: 1.15; color: var(--primary-text); background: var(--selected) }
.calendar small { color: inherit; text-transform: uppercase }
.calendar strong { font-size: 1.3rem }

/* A wide column and a narrow one, which stack on a phone. */
.two-up { display: grid; grid-template-columns: minmax(0, 3fr) minmax(0, 2fr); gap: 1.5rem; align-items: start; max-width: none }
.two-up > :where(:not(dialog)) { margin: 0 }
.follows { position: sticky; top: 5rem }
.follows > button { width: 100%; min-height: 2.75rem; font-size: 1rem }
.eyebrow { font: 600 0.75rem var(--font-sans); letter-spacing: 0.07em; text-transform: uppercase; color: var(--muted-foreground) }

/* Occasions */
.occasions { display: grid; grid-template-columns: 1fr 1fr; gap: 1rem; padding: 0; border: 0 }
.occasions label { display: flex; gap: 0.6rem; align-items: center; padding: 0.8rem 1rem; border: 1px solid var(--input); border-radius: var(--radius); cursor: pointer }
.occasions label:has(:checked) { border-color: var(--ring); color: var(--primary-text); background: var(--selected) }

.emblem { display: grid; flex: none; place-items: center; width: 3rem; height: 3rem; border-radius: 50%; font-size: 1.3rem }
.emblem svg { width: 1.4rem; height: 1.4rem }
.emblem.birthday { color: var(--warning); background: var(--warning-soft) }
.emblem.wedding { color: light-dark(#a31658, #ffa3c7); background: light-dark(#ffe6f0, #46202f) }
.celebration, .entry > .row { column-gap: 0.9rem }
.celebration > hgroup { flex: 1 1 14rem }
.greeting-card { display: flex; gap: 1rem }
.greeting-card a.cover { font: 600 1.2rem var(--font-heading) }
.greeting-card p { margin-block: 0.15rem }
.greeting-card .row { --gap: 0.4rem; margin-top: 0.6rem }

/* Whatever will be read out is set in the serif face, and approved wording is on cream paper. */
.paper { background: light-dark(#fffcf2, #211f18); border-color: light-dark(#eadfbd, #3f3a28) }
.script { display: grid; gap: 0.5em; font: 1.1rem/1.45 var(--font-heading); overflow-wrap: anywhere }
.script .opening { font-size: 1.2em; font-weight: 700; line-height: 1.3 }
.script .say { justify-self: start; padding: 0.1em 0.6em; border-radius: 1em; font: italic 0.75em var(--font-sans); color: var(--muted-foreground); background: var(--secondary) }
.script .as-typed { white-space: pre-wrap }
.script .line b { color: var(--primary-text) }
.paper :is(.meter, .booked) { padding-top: 0.9rem; border-top: 1px solid var(--border) }
.timing { font-size: 0.875rem; font-variant-numeric: tabular-nums; color: var(--muted-foreground) }
.allowance, .hold { font-variant-numeric: tabular-nums }
.hold { font-weight: 600 }
h1, .cover, .alert { overflow-wrap: anywhere }

/* Codes and family */
.buttons { --gap: 0.5rem }
.buttons:empty { display: none }
.code-form { display: grid; grid-template-columns: minmax(0, 1fr) auto; gap: 0.5rem; align-items: end; max-width: 24rem; margin-top: 0.5rem; padding: 0.75rem; border-radius: var(--radius); color: var(--foreground); background: var(--card) }
.code-form input, .code { font-family: ui-monospace, "Liberation Mono", monospace; letter-spacing: 0.08em }
.code-form > button { align-self: end; margin: 0 }
.code-form > :not(label, button) { grid-column: 1 / -1 }
.ticket { border: 2px dashed var(--ring); background: var(--selected); box-shadow: none }
.ticket .row { --gap: 0.5rem }
.code { font-size: 1.9rem; font-weight: 700; line-height: 1.1; color: var(--primary-text); user-select: all }
.people { display: grid; gap: 0.6rem; padding: 0; list-style: none }
.people li { display: flex; gap: 0.6rem; align-items: center; margin: 0 }
.people .name { flex: 1; min-width: 0; overflow-wrap: anywhere }
.people .status { font-size: 0.875rem }

.grows { flex: 1 1 9rem; min-width: 0; overflow-wrap: anywhere }

/* The producer's desk */
.airtime { display: grid; margin-bottom: 1.75rem; gap: 0.6rem }
.airtime .row { column-gap: 1.75rem; align-items: baseline }
.airtime .left strong { margin-inline-end: 0.15rem; font-size: 1.6rem; font-variant-numeric: tabular-nums }
.blocks { display: flex; height: 2rem; overflow: hidden; border-radius: 0.5rem; background: repeating-linear-gradient(-45deg, var(--secondary) 0 6px, var(--muted) 6px 12px) }
.blocks > span { box-shadow: inset -2px 0 var(--card); transition: width 0.3s }
.blocks > span, .position { display: grid; place-items: center; overflow: hidden; font-size: 0.8rem; font-weight: 700; color: #3d2900; background: var(--sun) }
.blocks > .wedding, .position.wedding { color: #55082c; background: #ff9fc4 }
.blocks > .sponsor { background: var(--success-mark) }
.position { width: 1.5rem; height: 1.5rem; border-radius: 0.4rem }

.entry { display: grid; gap: 0.75rem }
.entry h3 { font: 700 1.25rem var(--font-heading) }
.entry .prose-toolbar { display: none }
.entry .script { font-size: 1.05rem }
.pieces { display: grid; margin: 0; padding: 0; list-style: none }
.pieces > li { display: grid; grid-template-columns: minmax(0, 1fr) auto; gap: 0.3rem 0.75rem; margin: 0; padding: 0.7rem 0; border-top: 1px solid var(--border) }
.pieces > li > * { grid-column: 1 / -1 }
.pieces > li > :first-child { grid-column: 1 }
.pieces > li > .actions { grid-area: 1 / 2 }
.pieces .settled .script { color: var(--muted-foreground) }
.entry > .buttons { justify-content: end }
.cost.danger { color: var(--destructive) }

.listed-script { display: grid; flex: 1; gap: 0.5rem; min-width: 0; padding: 0.6rem 0.4rem 0.6rem 0 }
.listed-script .row { --gap: 0.6rem }
.listed-script .script { font-size: 0.95rem }
.listed-script.sponsor { padding: 0.75rem 1rem; border-radius: var(--radius) }
#running-order > button { align-self: start; justify-self: start }

.suggestion { display: flex; gap: 0.6rem; align-items: center; padding: 0.6rem 0.8rem; border-radius: var(--radius); font-size: 0.875rem; color: var(--primary-text); background: var(--selected) }

/* On air */
.on-air { min-height: 100dvh; color: var(--foreground); background: var(--background) }
.on-air > header { position: sticky; top: 0; z-index: 1; display: flex; flex-wrap: wrap; gap: 0.5rem 1rem; align-items: center; padding: 0.75rem 1.25rem; border-bottom: 1px solid var(--border); background: var(--background) }
.on-air h1 { font-size: 1.25rem }
.on-air > main { display: grid; gap: 1rem; max-width: 56rem; margin-inline: auto; padding: 1.5rem 1.25rem 4rem }
.to-go { color: var(--muted-foreground); font-variant-numeric: tabular-nums }
.to-go strong { font-size: 1.8rem; color: var(--sun) }
.cue { display: grid; gap: 1rem; padding: 1.5rem; border: 1px solid var(--border); border-radius: var(--radius); background: var(--card) }
.cue > .row { color: var(--muted-foreground) }
.cue > button { justify-self: end; min-height: 2.75rem; padding-inline: 1.25rem }
.cue .script { font-size: clamp(1.25rem, 3vw, 1.9rem) }
.cue.next { border-color: var(--sun); box-shadow: 0 0 0 1px var(--sun) }
.cue.done { padding-block: 0.5rem; background: none }

@media print {
  .on-air { color-scheme: light; min-height: 0 }
  .on-air > header { position: static }
  .on-air :is(button, .button, .to-go) { display: none }
  .cue, .cue.next { break-inside: avoid; border-color: var(--border); box-shadow: none }
  .cue .script { font-size: 16pt }
}

/* Payment */
.instructions { white-space: pre-line; overflow-wrap: anywhere }
div.hint > p + p { margin-top: 0.5rem }
.bill { --gap: 0.3rem 0.6rem }
.price { font-variant-numeric: tabular-nums }
#payment .price strong { font-size: 1.3rem }
.paid { display: flex; gap: 0.4rem; align-items: center; color: var(--muted-foreground) }
.paid:has(:checked) { color: var(--success) }

/* Signing in */
.sign-in { width: 100%; max-width: 24rem; margin-inline: auto }
.signed-out { visibility: hidden }
.sign-in-again { width: 26rem; border: 0; background: none; box-shadow: none }
.sign-in-again[open] { display: grid; gap: 1rem }
.sign-in-again > .row { order: -1 }
.sign-in-again::backdrop { background: var(--background) }
fieldset[name=code] { display: contents }

@media (max-width: 52rem) {
  h1, .banner h1 { font-size: 1.7rem }
  .banner.sunrise { --size: 2.5rem; padding: 1.25rem 1.25rem 2.75rem }
  .welcome { grid-template-columns: 1fr; align-content: start; gap: 1.5rem; padding-bottom: 2rem }
  .welcome .sunrise { --size: 3rem; padding: 2rem 1.5rem 3.5rem }
  .welcome h1 { font-size: 2.2rem }
  .welcome .sign-in { width: calc(100% - 2rem) }
  /* The code comes first, since passing it on is what a host does next. */
  .greeting > .stack { display: contents }
  .greeting .ticket { order: -1 }
  .celebration > .badge + button { margin-inline-start: auto }
  .pieces > li > .actions { grid-area: auto / 1 / auto / -1; justify-content: end }
  .two-up { grid-template-columns: minmax(0, 1fr) }
  .two-up .pair { grid-template-columns: 1fr }
  .segments > li { grid-template-columns: auto 1fr }
  .segments .meter { grid-column: 1 / -1 }
}
