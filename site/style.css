@import "stet/look";

/* The build works out the page's colors from this one. `stet doc PAGE-PARTS.look` has the other settings, and the classes. */
@palette { color: #c2410c; gray: warm }

/* A name may be one long word, such as a file's path. Text breaks inside a word if it has to, so
   that it never widens whatever holds it. */
body { overflow-wrap: anywhere }
[role=option], form select { height: auto; white-space: normal }

/* The stripes of a toll barrier. */
.shell > header {
  border-top: 4px solid;
  border-image: repeating-linear-gradient(115deg, var(--primary) 0 18px, transparent 18px 32px) 4 0 0;
  box-shadow: 0 1px var(--border);
}

.account-link { text-decoration: none }
.short-form { max-width: 28rem }
.form-dialog { width: 32rem }
.field-pair { display: grid; grid-template-columns: 1fr 1fr; gap: 1rem }

/* A name with more about it below, in a table's cell. */
.described { display: grid; gap: .2rem; padding-block: .35rem; font-weight: 400 }

.entry-buttons { display: flex; justify-content: end }
.entry-buttons button { margin-inline: 0 }

@media (width < 40rem) {
  .stats { grid-template-columns: repeat(3, 1fr); column-gap: 1rem }
  .stats dt { font-size: .8rem }
  .stats dt + dd { font-size: 1.25rem }
}

@media (width < 22.5rem) { .segmented button { padding-inline: .5rem } }

/* Whatever floats has to clear the nav, which the look moves to the foot of a narrow window.
   plan_panel.css moves the toasts clear of the plan too. */
:root { --nav-above: 3.5rem; --nav-below: 0rem; --toasts-gap: 1rem; --toasts-left: auto; --toasts-right: 1rem }
@media (width <= 48rem) { :root { --nav-above: 0rem; --nav-below: 3.5rem } }

/* At the foot, a refusal would cover Undo or the plan's figures. So beside those it takes the top
   of the window, and the toasts share the rest. */
:root:has(.toast, .plan-bar) {
  --notices-inset: calc(var(--nav-above) + .5rem) 1rem auto;
  --notices-margin: 0;
  --notices-height: calc(30dvh - .5rem);
}
#notices {
  inset: var(--notices-inset, auto 1rem 1rem);
  max-height: var(--notices-height, 80dvh);
  margin: var(--notices-margin, 0 auto);
  overflow-y: auto;
}
.toasts {
  --toasts-inset: auto var(--toasts-right) calc(var(--nav-below) + var(--toasts-gap)) var(--toasts-left);
  max-height: calc(70dvh - 3.5rem - var(--toasts-gap)) !important;
}
.toasts:popover-open { display: flex; flex-direction: column }
.toast { flex: 0 1 auto; min-height: 2.75rem }
.toast > span { align-self: stretch; align-content: safe center; overflow-y: auto }

.welcome {
  display: grid;
  grid-template-columns: repeat(auto-fit, minmax(min(20rem, 100%), 1fr));
  gap: 2.5rem;
  place-content: center;
  align-items: center;
  min-height: 100dvh;
  max-width: 58rem;
  margin-inline: auto;
  padding: 1.5rem;
}
.welcome svg { width: 3.5rem; height: 3.5rem; color: var(--primary-text) }
.welcome h1 { font-size: 2.4rem }
.welcome h1 + p { font-size: 1.1rem }

.sign-in { width: 100%; max-width: 24rem; margin-inline: auto }
.signed-out { visibility: hidden }
.sign-in-again { width: 26rem; border: 0; background: none; box-shadow: none }
.sign-in-again[open] { display: grid; gap: 1rem }
.sign-in-again > .row { order: -1 }
.sign-in-again::backdrop { background: var(--background) }
