.result {
  position: absolute;
  inset: auto 0.75rem 0.75rem;
  display: flex;
  flex-wrap: wrap;
  justify-content: center;
  align-items: center;
  gap: 0.6rem 2rem;
  width: fit-content;
  margin-inline: auto;
  padding: 0.8rem 1.4rem;
  border-radius: 16px;
  background: rgb(36 29 26 / 0.94);
  box-shadow: 0 8px 30px rgb(0 0 0 / 0.35);
}

h2 { display: flex; align-items: center; gap: 0.6rem; margin: 0; font: 700 1.5rem var(--font-heading) }
p { margin: 0.15rem 0 0 }

@media (prefers-reduced-motion: no-preference) {
  .result { animation: rise 0.4s ease-out }
}

@keyframes rise {
  from { opacity: 0; translate: 0 1rem }
}
