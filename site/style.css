@import "stet/look";

/* The build works out the page's colors from this one. `stet doc PAGE-PARTS.look` has the other settings, and the classes. */
@palette { color: #2f6b45; gray: warm }

/* Volunteers read from the screen while they talk, so the text is a little larger than usual. */
:root { --font-size: 16px; --font-heading: Georgia, "Iowan Old Style", "Noto Serif", serif; --radius: 10px }

.brand { white-space: nowrap }
.alert { max-width: none }
.shell > header .avatar { width: 1.75rem; height: 1.75rem }
.short-form { max-width: 30rem }
.form-dialog { width: 34rem }
dialog.confirm p { max-height: 55vh; overflow-y: auto }
.two-lines { display: grid; padding-block: .15rem; overflow-wrap: anywhere }
.chips { display: flex; flex-wrap: wrap; gap: .3rem }

/* Words for the volunteer to say aloud. */
.script { font: italic 1.2rem/1.45 var(--font-heading); color: var(--primary-text) }

.doorstep { padding-top: 10vh }
.doorstep > hgroup { text-align: center; justify-items: center }
.doorstep > hgroup svg { width: 3rem; height: 3rem; margin-inline: auto; color: var(--primary-text) }

@media (max-width: 40rem) {
  .stats { grid-template-columns: repeat(3, 1fr); gap: .5rem .75rem }
  .stats dt { font-size: .85rem }
  .stats dd { font-size: 1.4rem }
}

/* A tablet keeps the links in the top bar, but has no room for their icons or the user's name. */
@media (min-width: 48rem) and (max-width: 64rem) {
  .shell > header :is(nav svg, .wide-only) { display: none }
}

@media print { .shell > header, .screen-only { display: none } }

.sign-in { width: 100%; max-width: 24rem; margin-inline: auto }
.signed-out { visibility: hidden }
.sign-in-again { width: 26rem; border: 0; background: none; box-shadow: none }
.sign-in-again[open] { display: grid; gap: 1rem }
.sign-in-again > .row { order: -1 }
.sign-in-again::backdrop { background: var(--background) }
fieldset[name=code] { display: contents }
