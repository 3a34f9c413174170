@import "stet/look";

/* Green, red and amber are kept for verdicts, so the app's own color is none of those. */
@palette { color: #4650c8; gray: cool }

h1, h2, p { overflow-wrap: anywhere }

/* Signing in */
.sign-in { width: 100%; max-width: 24rem; margin: 8vh auto 0 }
.signed-out { visibility: hidden }
.sign-in-again { width: 26rem; border: 0; background: none; box-shadow: none }
.sign-in-again[open] { display: grid; gap: 1rem }
.sign-in-again > .row { order: -1 }
.sign-in-again > .sign-in { margin-top: 0 }
.sign-in-again::backdrop { background: var(--background) }
fieldset[name=code] { display: contents }

/* The frame and forms */
.account-link { display: flex; align-items: center; gap: .5rem; color: inherit; line-height: 1.2; text-decoration: none }
.account-link small { display: block; text-transform: capitalize }
.form-dialog { width: 34rem; white-space: normal; text-align: start }
.field { display: grid; gap: .35rem; align-content: start }
.inline-form { display: flex; flex-flow: row wrap; align-items: start; gap: 1rem }
.inline-form > .field { flex: 1 1 14rem }
/* The margin is a label's height, so that a field's message doesn't move the button. */
.inline-form > button { margin-top: 1.65rem }

/* Kinds of data */
.formats { display: inline-flex; flex-wrap: wrap; gap: .3rem }
.kinds { display: grid; grid-template-columns: repeat(auto-fill, minmax(min(20rem, 100%), 1fr)); gap: 1rem }
.kind { align-content: space-between; justify-content: stretch; color: inherit; text-decoration: none }
.kind:hover { border-color: var(--primary) }

/* Releases */
.version { font-weight: 600; font-variant-numeric: tabular-nums; white-space: nowrap }
