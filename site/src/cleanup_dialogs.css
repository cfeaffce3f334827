.spot-picker { display: grid; gap: .4rem }
.preview { min-height: 1lh; font-weight: 600 }
