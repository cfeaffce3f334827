input[type=search] { width: min(100%, 26.3rem); margin-top: 1.75rem }

.spot-cards {
  display: grid;
  grid-template-columns: repeat(auto-fill, minmax(min(20rem, 100%), 1fr));
  gap: 1rem;
  padding: 0;
  list-style: none;
}
.card { display: flex; flex-direction: column; gap: .4rem; margin: 0 }
.card p { flex: 1 }

.heading { display: grid; grid-template-columns: 1fr auto; gap: .75rem; align-items: start }
.heading h2 { font-size: 1.05rem }

/* This keeps its height while it's empty, so that a press doesn't move the buttons. */
.lost-today { min-height: 1lh; color: var(--primary-text); font-weight: 600 }

.amounts { display: grid; grid-template-columns: repeat(5, 1fr); gap: .35rem }
.amounts button { padding-inline: 0 }
