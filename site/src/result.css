/* It's no taller than what it replaces, so that the picture keeps its size. */
.result {
  grid-area: message;
  display: flex;
  flex-wrap: wrap;
  justify-content: center;
  align-items: center;
  gap: 0.6rem 1.25rem;
}

h2 { display: flex; align-items: center; gap: 0.5rem; margin: 0; font: 700 1.25rem/1.2 var(--font-heading) }
p { margin: 0 }
.shared { color: var(--gold) }

@media (width < 620px) {
  h2 { font-size: 1.1rem }
}

@media (width < 540px) {
  .result { flex-direction: column; text-align: center }
  h2 { justify-content: center }
}

@media (prefers-reduced-motion: no-preference) {
  .result { animation: appear 0.4s ease-out }
}

@keyframes appear {
  from { opacity: 0 }
}
