@import "stet/look";
@import "./header.css";

@palette { color: #e0a030; gray: warm }

:root {
  color-scheme: dark;
  --radius: 12px;
  --font-heading: "Iowan Old Style", "Palatino Linotype", Palatino, Georgia, serif;
  --basalt: #241d1a;
  --cream: #fbf3e2;
  --gold: #ffd34d;
  --scrim: rgb(16 36 78 / 0.72);

  /* scene/color.stet draws the ropes in these colors too. */
  --left-rope: #d2401c;
  --right-rope: #1766c2;
}

/* In a window that's too short for the field to be read, the page scrolls. */
.game {
  --least-field-height: 7.5rem;

  display: grid;
  grid-template: 1fr auto / minmax(0, 1fr);
  min-height: 100dvh;
  background: var(--basalt);
  color: var(--cream);
}

.stage { position: relative; padding-bottom: var(--least-field-height) }
.picture, .picture canvas { position: absolute; width: 100%; height: 100%; touch-action: manipulation }
.picture.is-over-mark { cursor: pointer }

.deck {
  --rope-width: clamp(7.5rem, 18vw, 14rem);

  display: grid;
  grid-template:
    "left message right" minmax(2.9rem, auto)
    "left tools right" auto
    / var(--rope-width) minmax(0, 46rem) var(--rope-width);
  justify-content: space-between;
  align-items: center;
  gap: 0.1rem 1.25rem;
  padding: 0.7rem 1.25rem;
}

.deck [role="status"] {
  grid-area: message;
  margin: 0;
  font-size: 1.02rem;
  line-height: 1.35;
  text-align: center;
  text-wrap: balance;
}

.deck .is-hint { color: var(--gold) }
.tools, .tools .more { display: flex; flex-wrap: wrap; justify-content: center }
.tools { grid-area: tools; gap: 0.25rem }
.tools .more { gap: inherit }
.is-advised { outline: 3px solid var(--gold); outline-offset: 2px }

.rope {
  height: 100%;
  min-height: 4rem;
  border: 0;
  background: var(--rope);
  box-shadow: inset 0 -5px rgb(0 0 0 / 0.25);
  color: white;
  font-size: 1.2rem;
  font-weight: 700;
  touch-action: manipulation;
}

.rope svg { width: 1.5rem; height: 1.5rem }
.rope.left { --rope: var(--left-rope); grid-area: left }
.rope.right { --rope: var(--right-rope); grid-area: right; flex-direction: row-reverse }
.rope:enabled:hover { filter: brightness(1.12) }
.rope:enabled:active { box-shadow: inset 0 3px rgb(0 0 0 / 0.25) }

/* A question may name a shore, whose name can be one long word. */
dialog.confirm { overflow-wrap: anywhere }

/* In its usual corner, a toast would cover a rope's button. */
.toasts { --toasts-inset: 6.5rem 1rem auto auto }

/* Between the ropes, the tools would need a second row, which a phone on its side has no room for. */
@media (width < 820px) {
  .deck { grid-template-areas: "left message right" "tools tools tools" }
}

/* The ropes are no use once the game is won, so they give the result the room that it needs. */
@media (width < 1100px) {
  .deck.has-result { grid-template-areas: "message message message" "tools tools tools" }
  .has-result .rope { display: none }
}

@media (width < 900px), (height < 480px) {
  .deck { column-gap: 0.6rem; padding: 0.4rem 0.75rem }
  .deck [role="status"] { font-size: 0.92rem }
  .tools { gap: 0 }
  .tools button { padding-inline: 0.5rem }
  .rope { padding-inline: 0.25rem; font-size: 1.05rem }
}

@media (540px <= width < 620px) {
  .deck { --rope-width: 5.75rem }
  .rope svg { display: none }
}

@media (width < 540px) {
  .game { --least-field-height: 9.125rem }

  .deck {
    grid-template: "message message" minmax(3.9rem, auto) "left right" auto "tools tools" auto / 1fr 1fr;
    gap: 0.5rem 0.6rem;
  }

  /* That's the height of the message, the ropes and the gap between them. */
  .deck.has-result { grid-template: "message" minmax(8.4rem, auto) "tools" auto / minmax(0, 1fr) }
}

/* The editor's controls stand beside its picture wherever there's more room there than under it. */
@media (orientation: landscape) and (width >= 540px) {
  .game.is-editing { grid-template: 100dvh / minmax(0, 1fr) clamp(14.5rem, 30vw, 22rem) }
}
