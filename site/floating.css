/* Where everything floats: the navigation, the messages, and a ticked plan's figures. Nothing may
   cover Undo or those figures, which src/in_sight.tests checks. */

/* ## The navigation
   The look places it, at the top of the window or at the foot of a narrow one. These variables
   follow that, so that the rest can keep clear of it. */
:root { --nav-height: 3.5rem; --nav-above: var(--nav-height); --nav-below: 0rem }
@media (width <= 48rem) { :root { --nav-above: 0rem; --nav-below: var(--nav-height) } }

/* ## The messages
   Toasts, such as Undo's, are in a bottom corner, and refusals (#notices) are at the foot. Both move
   as other things appear. That's done by setting variables on :root, because a selector such as
   `:root:has(.toast) #notices` has the browser restyle the whole page. */
:root { --toasts-gap: 1rem; --toasts-left: auto; --toasts-right: 1rem }

/* At the foot, a refusal would cover Undo or the plan's figures. So beside those it takes the top
   of the window, and the toasts share the rest. */
:root:has(.toast, .plan-bar) {
  --notices-inset: calc(var(--nav-above) + .5rem) 1rem auto;
  --notices-margin: 0;
  --notices-height: calc(30dvh - .5rem);
}
#notices {
  inset: var(--notices-inset, auto 1rem 1rem);
  max-height: var(--notices-height, 80dvh);
  margin: var(--notices-margin, 0 auto);
  overflow-y: auto;
}
.toasts {
  --toasts-inset: auto var(--toasts-right) calc(var(--nav-below) + var(--toasts-gap)) var(--toasts-left);

  /* The widget sets a max-height in its style attribute, which only !important overrides. */
  max-height: calc(70dvh - var(--nav-height) - var(--toasts-gap)) !important;
}

/* If the toasts don't all fit, each one's text scrolls, so that its buttons stay in sight. */
.toasts:popover-open { display: flex; flex-direction: column }
.toast { flex: 0 1 auto; min-height: 2.75rem }
.toast > span { align-self: stretch; align-content: safe center; overflow-y: auto }

/* ## The plan
   In a small window, its panel is below the proposals. So while anything is ticked, a bar at the
   foot has its figures. The panel's buttons, the toasts and whatever has the focus keep clear. */
.planner { display: grid; grid-template-columns: minmax(0, 1fr); gap: 1.5rem; align-items: start }
.plan { position: sticky; top: calc(var(--nav-height) + 1rem) }
.plan-bar { display: flex; position: fixed; inset: auto 1rem calc(var(--nav-below) + .5rem); z-index: 1 }
.plan:has(+ .plan-bar) { position: static; margin-bottom: 3rem }
:root:has(.plan-bar) { scroll-padding-bottom: 8rem; --toasts-gap: 5rem }

/* In a wide window, the panel is beside the proposals. */
@media (width >= 62rem) {
  .planner { grid-template-columns: minmax(0, 1fr) 20rem }

  /* If it's tall enough for the panel to start above the fold, the bar goes, along with the room
     that was made for it, and the toasts go to the other side. The panel may still be taller than
     the window, so its figures stay just below the navigation as the rest scrolls. */
  @media (height >= 34rem) {
    .plan-bar { display: none }
    .plan:has(+ .plan-bar) { position: sticky; margin-bottom: 0 }
    :root:has(.plan-bar) {
      scroll-padding-bottom: revert-layer;
      --toasts-gap: 1rem;
      --toasts-left: 1rem;
      --toasts-right: auto;
    }
    .plan .figures { position: sticky; top: calc(var(--nav-height) - .25rem); z-index: 1; background: var(--card) }
  }
}

@media print { .plan-bar { display: none } }
