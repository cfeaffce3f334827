.rank { color: var(--primary-text) }
.targets { display: flex; flex-wrap: wrap; gap: .3rem }
.targets .badge { height: auto; white-space: normal }
.payback { padding-block: 0; white-space: nowrap }
