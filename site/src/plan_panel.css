.plan { position: sticky; top: 4.5rem }

.figures { display: grid; grid-template-columns: 1fr 1fr; gap: .75rem 1rem }
.figures :global(dt) { color: var(--muted-foreground); font-size: .9rem; font-weight: 400 }
.figures :global(dd) { margin: 0; font-size: 1.25rem; font-weight: 700 }

.overlap {
  padding: .6rem .75rem;
  border-radius: var(--radius);
  background: color-mix(in oklab, var(--primary) 9%, transparent);
  font-size: .9rem;
}
