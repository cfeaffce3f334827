.rank { color: var(--primary-text) }
.targets { display: flex; flex-wrap: wrap; gap: .3rem }
.targets .badge { height: auto; max-width: 100%; white-space: normal }
.payback { padding-block: 0; white-space: nowrap }
