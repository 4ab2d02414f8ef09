@import "stet/look";

/* The controls are uniform navy, which leaves red for the badge and for danger. */
@palette { color: #1e4a8a }
:root { --font-size: .9375rem }

/* The frame */
.shell > header { background: #14213a }
.shell > header nav a:is(:hover, [aria-current]) { background: #ffffff1f }
.brand svg { background: #d5281b; color: #fff }
:where(.station, .problems) :where(div, article, h2, h3, p, ol, li, nav) { margin-block: 0 }
.form-dialog { width: 36rem }
.form-dialog h2 { overflow-wrap: anywhere }
.field-pair { display: grid; grid-template-columns: repeat(auto-fit, minmax(14rem, 1fr)); gap: 1rem }

/* The briefing */
.eyebrow { color: var(--muted-foreground); font-size: .75rem; font-weight: 600; letter-spacing: .06em; text-transform: uppercase }
#briefing-top { outline: none; scroll-margin-block-start: 6rem }
.places { display: grid; grid-template-columns: repeat(auto-fit, minmax(min(100%, 24rem), 1fr)); gap: .75rem }
.place { display: grid; grid-template-columns: auto minmax(0, 1fr) auto; align-items: center; align-content: start; gap: .125rem .625rem; padding: .75rem 1rem; overflow-wrap: anywhere }
.place > svg { box-sizing: content-box; width: 1.25rem; height: 1.25rem; padding: .375rem; border-radius: var(--radius); background: var(--selected); color: var(--primary-text) }
.place > a { color: inherit; font-weight: 600; text-decoration: none }
.place > a:hover { text-decoration: underline }
.place > p { grid-column: 2 / -1; margin: 0; color: var(--muted-foreground); font-size: .875rem }
.place.unfamiliar > svg { background: var(--warning-soft); color: var(--warning) }
.place.unfamiliar > p:first-of-type { color: var(--warning); font-weight: 500 }
.briefing { display: grid; grid-template-columns: minmax(0, 1fr); gap: 2.5rem; align-items: start; padding-block-start: .75rem }
@media (min-width: 56rem) { .briefing { grid-template-columns: minmax(0, 1fr) 15rem } }
.briefing > * { display: grid; gap: 1.75rem }
.briefing > aside h2 { margin-block: .5rem }
#new > h2 svg { color: var(--destructive) }
#standing > h2 svg { color: var(--warning) }
#fixed > h2 svg { color: var(--success) }
#briefing-top .progress { padding: .25rem .75rem; font-size: .875rem }
.sign-off { display: flex; flex-wrap: wrap; align-items: center; gap: .75rem 1rem; padding: 1.25rem; border-radius: var(--radius); background: var(--selected) }
.sign-off.interrupted { background: var(--warning-soft) }
.sign-off.finished { background: var(--success-soft); color: var(--success) }
.sign-off > div { flex: 99 1 14rem }
.sign-off > svg { width: 2rem; height: 2rem }
.sign-off button { flex: 1 0 auto; min-height: 3rem; padding-inline: 1.25rem }

/* Starting a briefing at its top, with src/start_at_top.stet */
:root { --taller-than-any-briefing: 10000000px }
.room-to-scroll { position: absolute; width: 1px; height: var(--taller-than-any-briefing) }
/* For a link to a section, the browser scrolls to its margin, and this one reaches the page's top.
   Without it the section would show until the script scrolled back, which no test would notice. */
#briefing-top ~ :target, #briefing-top ~ * :target { scroll-margin-block-start: var(--taller-than-any-briefing) }

/* Stations */
.station-grid { display: grid; grid-template-columns: repeat(auto-fill, minmax(min(100%, 20rem), 1fr)); gap: 1rem; align-items: start }
.station { padding: 0; overflow: hidden }
.station > :is(p, button) { margin: .5rem }
.station > p { padding: .25rem .5rem }
.station > :first-child { background: var(--muted) }
.station > .log-link:not(:last-child) { border-block-end: 1px solid var(--border) }
.log-link { position: relative; display: flex; align-items: center; gap: .625rem; padding: .75rem 1rem }
.log-link:hover { background: var(--secondary) }
.log-link > svg { flex: none; color: var(--muted-foreground) }
.log-link h2 { font-size: 1rem }
.log-link a { color: inherit; text-decoration: none }
.log-link a::after { content: ""; position: absolute; inset: 0 }
.tally { display: flex; flex: none; gap: .375rem; margin-inline-start: auto; font-size: .8125rem }

/* Service */
.service { display: flex; flex-wrap: wrap; align-items: center; gap: .5rem; padding: .75rem 1rem; border-radius: var(--radius); background: var(--muted) }
.service.out { border-inline-start: 4px solid var(--destructive-fill); background: var(--destructive-soft) }
.service > .standing { flex: 1 1 14rem; max-width: none; margin: 0 }
.service.out strong { color: var(--destructive); font-size: 1.125rem }
.service.out strong a { color: inherit }
.standing { display: grid; margin-block-end: 1rem; overflow-wrap: anywhere }
#service-history { overflow-wrap: anywhere }
.log-link .cell .badge { white-space: normal; overflow-wrap: anywhere }

/* The roster */
.week { display: grid; grid-auto-flow: column; grid-auto-columns: minmax(0, 1fr); gap: .25rem; max-width: 38rem }
.week a { display: grid; place-items: center; align-content: center; padding-block: .375rem; border-radius: var(--radius); color: inherit; text-decoration: none; line-height: 1.3 }
.week a:hover { background: var(--secondary) }
.week .today { box-shadow: inset 0 0 0 1px var(--primary-text) }
.week a[aria-current] { background: var(--primary); color: var(--primary-foreground) }
.week small { color: inherit }
.crew { display: flex; flex-wrap: wrap; align-items: baseline; justify-content: space-between; gap: .5rem; padding: .75rem 1rem }
.crew:not(:last-child) { border-block-end: 1px solid var(--border) }
.crew > h3 { font-size: .9375rem; overflow-wrap: anywhere }
.rostered, .rides { flex: 1 0 100%; margin: 0; font-size: .8125rem; overflow-wrap: anywhere }
.rides { display: grid; gap: .125rem; padding-inline-start: .625rem; border-inline-start: 2px solid var(--warning-mark) }
.rides > div { display: flex; flex-wrap: wrap; justify-content: space-between; column-gap: .5rem }
.rides :is(dt, dd) { margin: 0; font-size: inherit }
.rides dd { color: var(--muted-foreground) }
.crew > ul { flex: 1 0 100%; display: grid; gap: .375rem; margin: 0; padding: 0; list-style: none }
.crew > ul > li { display: flex; align-items: center; gap: .5rem }
.crew-picker { display: grid; gap: .375rem }
.crew .person { overflow-wrap: anywhere }
.crew li > button { margin-inline-start: auto }

/* The roll call */
.station-choice { width: auto }
.roll { padding: 0; border: 0 }
.roll .stats { grid-template-columns: repeat(3, minmax(0, 1fr)); gap: .5rem }
.roll .stats > div { display: flex; flex-direction: column; justify-content: space-between; padding: .75rem clamp(.5rem, 2vw, 1rem); border: 0; border-radius: var(--radius) }
.roll .stats :is(dt, dd) { color: inherit }
.roll .stats dt { font-size: .875rem }
.tile-missing { background: var(--destructive-soft); color: var(--destructive) }
.tile-behind { background: var(--warning-soft); color: var(--warning) }
.tile-done { background: var(--success-soft); color: var(--success) }
.cell { display: inline-flex; flex-wrap: wrap; align-items: center; gap: .125rem .5rem }

/* Problems */
.problems { display: grid; grid-template-columns: minmax(0, 1fr); gap: .625rem; border: 0; padding: 0 }
.problems > h2 { display: flex; align-items: center; gap: .5rem; font-size: 1.125rem }
.count { color: var(--muted-foreground); font-weight: 400 }
.nothing { max-width: none; padding: .875rem 1rem; border: 1px dashed var(--border); border-radius: var(--radius); color: var(--muted-foreground) }
.problem { display: flex; flex-wrap: wrap; align-items: end; gap: .25rem 1rem; padding: .875rem 1rem; border-inline-start: 4px solid var(--edge, var(--border)); overflow-wrap: anywhere; break-inside: avoid; scroll-margin-block: 5rem }
.problem.urgency-safety { --edge: var(--destructive-fill) }
.problem.urgency-important { --edge: var(--warning-mark) }
.problem.is-fixed { --edge: var(--success-mark) }
.problem-heading { display: flex; flex: 1 0 100%; flex-wrap: wrap; align-items: center; gap: .25rem .375rem }
.problem-heading h3 { margin-inline-end: auto; padding-inline-end: .5rem; font-size: 1rem }
@media (max-width: 36rem) { .problem-heading h3 { flex-basis: 100% } }
.history { flex: 1 1 20rem; display: grid; gap: .5rem; margin: 0; padding: 0; list-style: none }
.history li + li { padding: .25rem .75rem; border-inline-start: 2px solid var(--border) }
.history li + li.unread { border-color: var(--primary); background: var(--selected) }
.flag { background: var(--primary); color: var(--primary-foreground) }
.history p { white-space: pre-line }
.problem-steps { display: flex; flex-wrap: wrap; margin: 0 -.5rem -.25rem }
.latest-entry { margin-block-end: 1rem; overflow-wrap: anywhere }
.urgencies { display: grid; gap: .5rem }
.urgencies label { display: flex; align-items: center; gap: .5rem }
/* Stet marks the last choice when a colleague changes the urgency, whichever they chose. */
.urgencies [aria-invalid]:not(:checked) { border-color: var(--muted-foreground) }
.urgencies strong { flex: none; min-width: 5rem }
@media print { button, .shell > header { display: none } }

/* Accounts */
.account { display: grid; gap: 1rem; max-width: 28rem; overflow-wrap: anywhere }
.doorway { max-width: 28rem; padding-block-start: 12vh }
.doorway .brand { display: flex; align-items: center; justify-content: center; gap: .5rem; font-size: 1.5rem; font-weight: 700; color: inherit; text-decoration: none }
.doorway .brand svg { box-sizing: content-box; padding: .375rem; border-radius: var(--radius) }
.doorway h1 { font-size: 1.25rem }
.sign-in { width: 100%; max-width: 24rem; margin-inline: auto }
.signed-out { visibility: hidden }
.sign-in-again { width: 26rem; border: 0; background: none; box-shadow: none }
.sign-in-again[open] { display: grid; gap: 1rem }
.sign-in-again > .row { order: -1 }
.sign-in-again::backdrop { background: var(--background) }
