.shores { width: min(50rem, 100vw - 1.5rem); max-width: none }

header { display: flex; align-items: center; gap: 1rem }
header h2 { margin: 0 auto 0 0; font: 700 1.5rem var(--font-heading) }
header p { margin: 0; color: var(--gold) }

footer { display: flex; flex-wrap: wrap; align-items: center; gap: 0.5rem }
footer p { flex: 1 1 8rem; margin: 0 }

ol {
  display: grid;
  grid-template-columns: repeat(4, minmax(0, 1fr));
  gap: 0.6rem;
  padding: 0;
  list-style: none;
}

li { display: grid; margin: 0 }
li [aria-current] { box-shadow: 0 0 0 3px var(--gold) }

.tile {
  display: grid;
  justify-content: start;
  align-content: start;
  gap: 0.2rem;
  padding: 0.5rem 0.75rem 0.65rem;
  border-radius: var(--radius);
  background: linear-gradient(var(--sky), var(--haze) 2.3rem, var(--sea) 2.3rem, #1d2c3a 4.6rem);
  color: white;
  text-align: start;
}

.morning { --sky: #6fb3dd; --haze: #fdeccd; --sea: #2f86b0 }
.afternoon { --sky: #3f93d4; --haze: #cfeaf2; --sea: #1667a3 }
.dusk { --sky: #8a6596; --haze: #ffad70; --sea: #54508c }

.tile:hover { filter: brightness(1.15) }
.tile .number { margin-bottom: 0.6rem; color: var(--basalt); font: 700 1.5rem/1.2 var(--font-heading); text-align: start }
.tile small { display: flex; flex-wrap: wrap; align-items: center; gap: 0 0.4rem; color: inherit }

.made { outline: none }
.made p, .made ol { margin: 0 }
.made li { position: relative }
.made .tile { padding-top: 2.9rem }
.made strong { white-space: pre-wrap; overflow-wrap: anywhere }
.remove { position: absolute; inset: 0 0 auto auto; color: var(--basalt) }
.remove:hover { background: rgb(255 255 255 / 0.4) }

h3 { margin: 0 0 0.6rem; font: 700 1.15rem var(--font-heading) }
.uncharted ol { grid-template-columns: repeat(auto-fill, minmax(6.5rem, 1fr)); margin: 0 }
.uncharted button { padding-inline: 0.25rem }

@media (width < 760px) {
  ol { grid-template-columns: repeat(2, minmax(0, 1fr)) }
}

/* In two columns the twelve fill a phone, so they scroll between Close and what lies beyond them.
   The dialog's own padding is 1.5rem. */
@media (width < 760px) and (height >= 480px) {
  .shores { scroll-padding-block: 4.5rem 10rem }
  header, footer { position: sticky; z-index: 1; margin-inline: -1.5rem; background: inherit }
  header { top: -1.5rem; margin-block: -0.5rem 0.5rem; padding: 0.5rem 1.5rem }
  footer { bottom: -1.5rem; padding: 0.6rem 1.5rem 0.9rem; border-top: 1px solid rgb(255 255 255 / 0.15) }
  footer p { flex-basis: 100% }
  footer button { flex: 1 1 auto; padding-inline: 0.4rem }
}
