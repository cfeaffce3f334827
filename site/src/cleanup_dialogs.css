.spot-picker { display: grid; gap: .4rem }
.preview { min-height: 1lh; color: var(--primary-text); font-weight: 600 }
