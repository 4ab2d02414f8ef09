@import "stet/look";

/* The build works out the page's colors from this one. `stet doc PAGE-PARTS.look` has the other settings, and the classes. */
@palette { color: #c62d1f; gray: cool; buttons: ink }

/* The frame */
.brand svg { color: var(--primary-text) }
.form-dialog { width: 32rem }

/* Signing in */
.doorway { max-width: 28rem; padding-block-start: 12vh }
.doorway .brand { display: flex; align-items: center; justify-content: center; gap: .5rem; font-size: 1.5rem; font-weight: 700; color: inherit; text-decoration: none }
.sign-in { width: 100%; max-width: 24rem; margin-inline: auto }
.signed-out { visibility: hidden }
.sign-in-again { width: 26rem; border: 0; background: none; box-shadow: none }
.sign-in-again[open] { display: grid; gap: 1rem }
.sign-in-again > .row { order: -1 }
.sign-in-again::backdrop { background: var(--background) }
fieldset[name=code] { display: contents }
