@import "stet/look";
@import "./floating.css";

/* The build works out the page's colors from this one. `stet doc PAGE-PARTS.look` has the other settings, and the classes. */
@palette { color: #c2410c; gray: warm }

/* A name may be one long word, such as a file's path. Text breaks inside a word if it has to, so
   that it never widens whatever holds it. */
body { overflow-wrap: anywhere }
[role=option], form select { height: auto; white-space: normal }

/* The stripes of a toll barrier. */
.shell > header {
  border-top: 4px solid;
  border-image: repeating-linear-gradient(115deg, var(--primary) 0 18px, transparent 18px 32px) 4 0 0;
  box-shadow: 0 1px var(--border);
}

.account-link { text-decoration: none }
.short-form { max-width: 28rem }
.form-dialog { width: 32rem }
.field-pair { display: grid; grid-template-columns: 1fr 1fr; gap: 1rem }

/* A name with more about it below, in a table's cell. */
.described { display: grid; gap: .2rem; padding-block: .35rem; font-weight: 400 }

.entry-buttons { display: flex; justify-content: end }
.entry-buttons button { margin-inline: 0 }

@media (width < 40rem) {
  .stats { grid-template-columns: repeat(3, 1fr); column-gap: 1rem }
  .stats dt { font-size: .8rem }
  .stats dt + dd { font-size: 1.25rem }
}

@media (width < 22.5rem) { .segmented button { padding-inline: .5rem } }

.welcome {
  display: grid;
  grid-template-columns: repeat(auto-fit, minmax(min(20rem, 100%), 1fr));
  gap: 2.5rem;
  place-content: center;
  align-items: center;
  min-height: 100dvh;
  max-width: 58rem;
  margin-inline: auto;
  padding: 1.5rem;
}
.welcome svg { width: 3.5rem; height: 3.5rem; color: var(--primary-text) }
.welcome h1 { font-size: 2.4rem }
.welcome h1 + p { font-size: 1.1rem }

.sign-in { width: 100%; max-width: 24rem; margin-inline: auto }
.signed-out { visibility: hidden }
.sign-in-again { width: 26rem; border: 0; background: none; box-shadow: none }
.sign-in-again[open] { display: grid; gap: 1rem }
.sign-in-again > .row { order: -1 }
.sign-in-again::backdrop { background: var(--background) }
