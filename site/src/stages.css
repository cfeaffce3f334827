.planner { display: grid; grid-template-columns: minmax(0, 1fr); gap: 1.5rem; align-items: start }

@media (width >= 62rem) {
  .planner { grid-template-columns: minmax(0, 1fr) 20rem }
}
