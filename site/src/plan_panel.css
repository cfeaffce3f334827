.plan { position: sticky; top: 4.5rem }

.figures { display: grid; grid-template-columns: 1fr 1fr; gap: .75rem 1rem }
.figures :global(dt) { color: var(--muted-foreground); font-size: .9rem; font-weight: 400 }
.figures :global(dd) { margin: 0; font-size: 1.25rem; font-weight: 700 }

.overlap {
  padding: .6rem .75rem;
  border-radius: var(--radius);
  background: color-mix(in oklab, var(--primary) 9%, transparent);
  font-size: .9rem;
}

.plan-bar {
  position: fixed;
  inset: auto 1rem calc(var(--nav-below) + .5rem);
  z-index: 1;
  display: flex;
  flex-wrap: wrap;
  justify-content: space-evenly;
  gap: 0 1rem;
  margin: 0;
  padding: .5rem .75rem;
  border: 1px solid var(--primary);
  border-radius: var(--radius);
  background: var(--card);
  box-shadow: 0 2px 12px rgb(0 0 0 / .2);
}
.plan-bar :global(div) { display: flex; align-items: baseline; gap: .4rem }
.plan-bar :global(dt) { color: var(--muted-foreground); font-size: .9rem; font-weight: 400 }
.plan-bar :global(dd) { margin: 0; font-weight: 700 }

/* The bar shows where the panel's figures may be out of sight. The panel is below the list until
   this width (stages.css), and in a short window it may start below the fold. Its buttons, the
   toasts and whatever has the focus have to stay clear of the bar. */
@media (width < 62rem), (height < 34rem) {
  .plan:has(+ .plan-bar) { position: static; margin-bottom: 3rem }
  :global(:root):has(.plan-bar) { scroll-padding-bottom: 8rem; --toasts-gap: 5rem }
}

/* The panel may be taller than the window, so its figures stay below the header as the rest
   scrolls. Toasts go to the other side. */
@media (width >= 62rem) and (height >= 34rem) {
  .plan-bar { display: none }
  .figures { position: sticky; top: 3.25rem; z-index: 1; background: var(--card) }
  :global(:root):has(.plan-bar) { --toasts-left: 1rem; --toasts-right: auto }
}

@media print { .plan-bar { display: none } }
