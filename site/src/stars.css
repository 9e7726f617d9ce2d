.stars { display: inline-flex; gap: 0.1em }
.stars span { display: flex; color: rgb(255 255 255 / 0.3) }
.stars .is-earned { color: var(--gold) }
.stars :global(svg) { width: 1em; height: 1em }
.is-earned :global(svg) { fill: currentColor }
