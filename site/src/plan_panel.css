/* How the panel and its bar look. site/floating.css says where they go, and when the bar shows. */

.figures { display: grid; grid-template-columns: 1fr 1fr; gap: .75rem 1rem }
.figures :global(dt) { color: var(--muted-foreground); font-size: .9rem; font-weight: 400 }
.figures :global(dd) { margin: 0; font-size: 1.25rem; font-weight: 700 }

.overlap {
  padding: .6rem .75rem;
  border-radius: var(--radius);
  background: color-mix(in oklab, var(--primary) 9%, transparent);
  font-size: .9rem;
}

.plan-bar {
  flex-wrap: wrap;
  justify-content: space-evenly;
  gap: 0 1rem;
  margin: 0;
  padding: .5rem .75rem;
  border: 1px solid var(--primary);
  border-radius: var(--radius);
  background: var(--card);
  box-shadow: 0 2px 12px rgb(0 0 0 / .2);
}
.plan-bar :global(div) { display: flex; align-items: baseline; gap: .4rem }
.plan-bar :global(dt) { color: var(--muted-foreground); font-size: .9rem; font-weight: 400 }
.plan-bar :global(dd) { margin: 0; font-weight: 700 }
