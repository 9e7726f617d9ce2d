.help { width: min(42rem, 100vw - 1.5rem); max-width: none }

header { display: flex; justify-content: space-between; align-items: center }
h2 { margin: 0; font: 700 1.5rem var(--font-heading) }

.lesson { display: flex; flex-wrap: wrap; justify-content: center; align-items: center; gap: 0.75rem 1.5rem }
.lesson svg { width: 12rem }
.lesson p { flex: 1 1 16rem; margin: 0 }

.left { color: var(--left-rope) }
.right { color: var(--right-rope) }
.landing { fill: currentColor; fill-opacity: 0.35; stroke: currentColor; stroke-width: 2 }
.base { fill: #aebbb4 }
.facing { fill: none; stroke: var(--basalt); stroke-width: 5; stroke-linecap: round }
circle { fill: currentColor; stroke: white; stroke-width: 2 }
text { fill: white; font-size: 24px; font-weight: 700; text-anchor: middle }
