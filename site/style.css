@import "stet/look";

/* Green, red and amber are kept for verdicts, so the app's own color is none of those. */
@palette { color: #4650c8; gray: cool }

h1, h2, p, .findings, .cautions, .move-link, .move-panel > small { overflow-wrap: anywhere }
small { color: var(--muted-foreground) }

/* Signing in */
.sign-in { width: 100%; max-width: 24rem; margin: 8vh auto 0 }
.signed-out { visibility: hidden }
.sign-in-again { width: 26rem; border: 0; background: none; box-shadow: none }
.sign-in-again[open] { display: grid; gap: 1rem }
.sign-in-again > .row { order: -1 }
.sign-in-again > .sign-in { margin-top: 0 }
.sign-in-again::backdrop { background: var(--background) }

/* The frame and forms */
.account-link { display: flex; align-items: center; gap: .5rem; color: inherit; line-height: 1.2; text-decoration: none }
.account-name { max-width: 10rem; overflow: hidden; text-overflow: ellipsis; white-space: nowrap }
.account-name small { display: block; text-transform: capitalize }
@media (width < 64rem) { .account-name { display: none } }
.brand { flex: none; white-space: nowrap }
a.card { color: inherit; text-decoration: none }
a.card:hover { border-color: var(--primary) }
.form-dialog { width: 34rem; white-space: normal; text-align: start }
.field { display: grid; gap: .35rem; align-content: start }
.inline-form { display: flex; flex-flow: row wrap; align-items: start; gap: 1rem; max-width: none }
.inline-form > .field { flex: 1 1 14rem }
/* The margin is a label's height, so that a field's message doesn't move the button. */
.inline-form > button { margin-top: 1.6rem }

/* Kinds of data */
.formats { display: inline-flex; flex-wrap: wrap; gap: .3rem }
.kinds { display: grid; grid-template-columns: repeat(auto-fill, minmax(min(20rem, 100%), 1fr)); gap: 1rem }

/* Releases */
.version { font-weight: 600; font-variant-numeric: tabular-nums; white-space: nowrap }
.current { display: grid; grid-template-columns: repeat(auto-fit, minmax(15rem, 1fr)); gap: .5rem 1rem }
.current .card { display: grid; grid-template-columns: minmax(0, 1fr); align-content: start; gap: .15rem; padding: .75rem 1rem }
.current .version { font-size: 1.4rem; white-space: normal; overflow-wrap: anywhere }
.current p { overflow: hidden; text-overflow: ellipsis; white-space: nowrap }
.current .more { grid-column: 1 / -1; justify-self: end }
@media (width < 40rem) {
  .current { display: flex; align-items: center; gap: .5rem; overflow-x: auto }
  .current > * { flex: none }
  .current p { display: none }
}
.move-link { display: inline-flex; align-items: center; gap: .5rem; color: inherit; text-decoration: none; vertical-align: middle }
.move-link:hover { text-decoration: underline }
.standing { --verdict: var(--success); display: grid; gap: 1rem; background: color-mix(in srgb, var(--verdict) 4%, var(--card)) }
.standing.one-way { --verdict: var(--destructive) }
.standing-head { display: flex; flex-wrap: wrap; align-items: center; gap: 1rem }
.standing-head > hgroup { flex: 1 1 14rem }
.standing-head p { margin: 0 }
.refusals { display: grid; gap: .25rem; max-width: 28rem; overflow-wrap: anywhere }
.standing-icon {
  display: grid; place-items: center; width: 2.75rem; height: 2.75rem; border-radius: 50%;
  background: var(--verdict); color: var(--background); font-size: 1.25rem;
}
.standing > :is(.approval, .cautions) { padding-top: 1rem; border-top: 1px solid var(--border) }
.approval, .step, .cautions { display: grid; gap: .5rem }
:is(.approval, .step) blockquote { margin: 0; padding-inline-start: .75rem; border-inline-start: 3px solid var(--border); overflow-wrap: anywhere; white-space: pre-line }
.cautions { margin: 0; padding: 0; list-style: none }
.cautions:not(:has(li)) { display: none }
.cautions li { display: flex; gap: .5rem; margin: 0 }
.cautions svg { flex: none; margin-top: .15em; color: var(--warning) }
.lag > div { display: flex; flex: 1; flex-wrap: wrap; align-items: baseline; gap: .35rem 1rem; min-width: 0 }
.lag p { margin: 0 }

/* Corrections and withdrawals */
.correction h3 { margin: 0; font-size: 1rem; overflow-wrap: anywhere }
.correction > .row { max-width: 100% }
.says { display: flex; flex-wrap: wrap; gap: .5rem 2rem; margin: 0; overflow-wrap: anywhere }
.says dt { color: var(--muted-foreground); font-size: .8rem; font-weight: 400 }
.says dd { margin: 0 }
.range { display: grid; grid-template-columns: repeat(2, minmax(0, 1fr)); gap: .35rem 1rem }
.range > small { grid-column: 1 / -1 }
.attention { display: flex; flex-wrap: wrap; gap: .5rem 1rem }
.attention > a { flex: 1 1 15rem; margin: 0; color: inherit }
.corrected { color: var(--primary) }
.flag { max-width: none }
.frozen { display: block; margin-top: .3rem }
.effects { max-height: 18rem }
.effects td.wrap { min-width: 0 }
.step p { margin: 0 }
.form-dialog h3 { margin: 0; font-size: 1rem; outline: none }

/* The grid. A verdict has an icon as well as a color, and a blank has stripes. */
.moves { display: grid; grid-template-columns: minmax(0, 1fr) 20rem; align-items: start; gap: 1.5rem }
.moves > * { min-width: 0 }
@media (width < 60rem) { .moves { grid-template-columns: minmax(0, 1fr) } }

.move-grid :is(th, td):not(:first-child) { padding: 2px; text-align: center }
.move-grid th:not(:first-child) { color: var(--foreground); font-weight: 600; vertical-align: baseline }
.move-grid th:first-child { width: 6rem }
.move-grid td { padding-block: 2px; border: 0 }
.move-grid small { display: block; font-size: .72rem; font-weight: 400 }
.move-grid .corrected { font-weight: 600 }
.move-grid .withdrawn { color: var(--destructive); font-weight: 600 }
.move-safe { --verdict: var(--success) }
.move-unreadable { --verdict: var(--destructive) }
.move-blank { --verdict: #e8a000 }
.move {
  display: flex; flex: none; flex-direction: column; align-items: center; justify-content: center; gap: 1px;
  width: 1.5rem; height: 1.5rem; border-radius: 6px;
  background-color: color-mix(in srgb, var(--verdict) 17%, transparent);
  color: color-mix(in srgb, var(--verdict) 75%, var(--foreground));
}
.move.upgrade { background-color: color-mix(in srgb, var(--verdict) 6%, transparent) }
.move-safe:not(.upgrade) { background-color: var(--verdict); color: var(--background) }
.move-blank {
  color: var(--warning);
  background-image: repeating-linear-gradient(
    135deg, transparent 0 5px, color-mix(in srgb, var(--verdict) 12%, transparent) 5px 10px
  );
}
.move-grid :is(.move, .no-move) { width: 100%; min-width: 4.9rem; height: 3.25rem }
.move-grid .move { padding: 0 .3rem; contain: inline-size; font-size: .75rem }
.move-grid .move:hover { box-shadow: inset 0 0 0 1px var(--foreground) }
.move-grid .move[aria-pressed=true] { box-shadow: inset 0 0 0 2px var(--foreground), inset 0 0 0 3px var(--background) }
.no-move { display: block; background: radial-gradient(circle, var(--border) 3px, transparent 4px) }
.culprits { display: flex; gap: .25em; max-width: 100% }
.culprits > span { overflow: hidden; text-overflow: ellipsis; white-space: nowrap }

.legend { display: flex; flex-wrap: wrap; gap: .5rem 1.25rem; color: var(--muted-foreground); font-size: .85rem }
.legend, .findings { margin: 0; padding: 0; list-style: none }
.legend li { display: flex; align-items: center; gap: .5rem; margin: 0 }
.move-panel { position: sticky; top: 5rem }
.move-ends { display: grid; grid-template-columns: 1fr auto 1fr; align-items: end; gap: .4rem }
.findings { display: grid; gap: .75rem }
.findings li { display: flex; gap: .65rem; margin: 0 }
.findings p { margin: 0; font-size: .85rem }

/* The history */
.history li { align-items: center }
.history p { flex: 1 1 0; min-width: 0 }
.history time { flex: none; font-size: .85rem }

/* People */
.role-menu { width: 8rem }
