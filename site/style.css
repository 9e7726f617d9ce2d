@import "stet/look";

@palette { color: #e0a030; gray: warm }

:root {
  color-scheme: dark;
  --radius: 12px;
  --font-heading: "Iowan Old Style", "Palatino Linotype", Palatino, Georgia, serif;
  --basalt: #241d1a;
  --cream: #fbf3e2;
  --gold: #ffd34d;
  --scrim: rgb(16 36 78 / 0.72);

  /* scene/color.stet draws the ropes in these colors too. */
  --left-rope: #d2401c;
  --right-rope: #1766c2;
}

/* In a window that's too short for the field to be read, the page scrolls. */
.game {
  --least-header-height: 3.5rem;
  --least-field-height: 7.5rem;

  display: grid;
  grid-template: 1fr auto / minmax(0, 1fr);
  min-height: 100dvh;
  background: var(--basalt);
  color: var(--cream);
}

.stage { position: relative; padding-bottom: var(--least-field-height) }
.picture, .picture canvas { position: absolute; width: 100%; height: 100%; touch-action: manipulation }
.picture.is-over-mark { cursor: pointer }

.workbench, .workbench canvas { touch-action: none; user-select: none }
.workbench { cursor: crosshair }
.workbench:focus-visible { outline: none }
.workbench:focus-visible::after { content: ""; position: absolute; inset: 0; border: 2px solid var(--gold); pointer-events: none }

.whereabouts {
  position: absolute;
  inset: auto auto 0.4rem 50%;
  width: max-content;
  max-width: 96%;
  margin: 0;
  padding: 0.1rem 0.7rem;
  translate: -50%;
  border-radius: var(--radius);
  background: var(--scrim);
  font-size: 0.85rem;
  pointer-events: none;
}

.whereabouts:empty { padding: 0 }

/* src/stage.stet measures the header, and fits the field under it, however tall it turns out. */
.stage > header {
  position: relative;
  isolation: isolate;
  display: flex;
  align-items: center;
  gap: 0.75rem;
  min-height: var(--least-header-height);
  padding: 0.5rem 1.25rem 0;
  text-shadow: 0 1px 3px rgb(10 20 40 / 0.6);
  pointer-events: none;
}

.stage > header::before {
  content: "";
  position: absolute;
  inset: 0 0 -2rem;
  z-index: -1;
  background: radial-gradient(28rem 5.5rem at 0 0, var(--scrim), transparent),
    radial-gradient(34rem 5.5rem at 100% 0, var(--scrim), transparent);
}

/* The header's shading reaches over the field, so only its words and buttons take a press. */
.stage > header > * { pointer-events: auto }

.stage hgroup { display: block; margin-inline-end: auto; min-width: 0 }
.stage h1 { margin: 0; font-size: 1.7rem; line-height: 1.15; white-space: nowrap }

.named h1 { white-space: pre-wrap; overflow-wrap: anywhere }

.stage hgroup p {
  margin: 0;
  color: inherit;
  font-size: 0.72rem;
  font-weight: 600;
  letter-spacing: 0.12em;
  text-transform: uppercase;
}

.score { display: grid; margin: 0; font-size: 0.875rem; line-height: 1.2; text-align: end; white-space: nowrap }
.score strong { font: 700 1.35rem/1.15 var(--font-heading) }

.deck {
  --rope-width: clamp(7.5rem, 18vw, 14rem);

  display: grid;
  grid-template:
    "left message right" minmax(2.9rem, auto)
    "left tools right" auto
    / var(--rope-width) minmax(0, 46rem) var(--rope-width);
  justify-content: space-between;
  align-items: center;
  gap: 0.1rem 1.25rem;
  padding: 0.7rem 1.25rem;
}

.deck [role="status"] {
  grid-area: message;
  margin: 0;
  font-size: 1.02rem;
  line-height: 1.35;
  text-align: center;
  text-wrap: balance;
}

.deck .is-hint { color: var(--gold) }
.tools, .tools .more { display: flex; flex-wrap: wrap; justify-content: center }
.tools { grid-area: tools; gap: 0.25rem }
.tools .more { gap: inherit }
.is-advised { outline: 3px solid var(--gold); outline-offset: 2px }

.rope {
  height: 100%;
  min-height: 4rem;
  border: 0;
  background: var(--rope);
  box-shadow: inset 0 -5px rgb(0 0 0 / 0.25);
  color: white;
  font-size: 1.2rem;
  font-weight: 700;
  touch-action: manipulation;
}

.rope svg { width: 1.5rem; height: 1.5rem }
.rope.left { --rope: var(--left-rope); grid-area: left }
.rope.right { --rope: var(--right-rope); grid-area: right; flex-direction: row-reverse }
.rope:enabled:hover { filter: brightness(1.12) }
.rope:enabled:active { box-shadow: inset 0 3px rgb(0 0 0 / 0.25) }

/* A question may name a shore, whose name can be one long word. */
dialog.confirm { overflow-wrap: anywhere }

/* In its usual corner, a toast would cover a rope's button. */
.toasts { --toasts-inset: 6.5rem 1rem auto auto }

.stage nav { display: flex; gap: 0.35rem; margin-inline-start: 0.5rem }

.stage nav button {
  border: 0;
  background: rgb(20 26 48 / 0.5);
  color: var(--cream);
}

.stage nav button:hover { background: rgb(20 26 48 / 0.75) }
.stage nav [aria-pressed="true"] { color: var(--gold) }

@media (pointer: coarse) {
  .stage nav button { min-width: 44px }
}

/* Between the ropes, the tools would need a second row, which a phone on its side has no room for. */
@media (width < 820px) {
  .deck { grid-template-areas: "left message right" "tools tools tools" }
}

/* The ropes are no use once the game is won, so they give the result the room that it needs. */
@media (width < 1100px) {
  .deck.has-result { grid-template-areas: "message message message" "tools tools tools" }
  .has-result .rope { display: none }
}

@media (width < 900px), (height < 480px) {
  .stage h1 { font-size: 1.4rem }
  .score strong { font-size: 1.1rem }
  .deck { column-gap: 0.6rem; padding: 0.4rem 0.75rem }
  .deck [role="status"] { font-size: 0.92rem }
  .tools { gap: 0 }
  .tools button { padding-inline: 0.5rem }
  .rope { padding-inline: 0.25rem; font-size: 1.05rem }
}

@media (540px <= width < 620px) {
  .stage > header { gap: 0.5rem; padding-inline: 0.75rem }
  .stage h1 { font-size: 1.2rem }
  .deck { --rope-width: 5.75rem }
  .rope svg { display: none }
}

@media (width < 540px) {
  .game { --least-header-height: 5.875rem; --least-field-height: 9.125rem }
  .stage > header { flex-wrap: wrap; gap: 0.15rem 0.5rem; padding: 0.3rem 0.75rem 0 }
  .stage > header::before { background: linear-gradient(var(--scrim) 30%, transparent) }
  .stage nav { gap: 0.2rem; margin: 0 }
  .stage hgroup { flex: 1 0 100% }
  .score { margin-inline-end: auto; text-align: start }

  .deck {
    grid-template: "message message" minmax(3.9rem, auto) "left right" auto "tools tools" auto / 1fr 1fr;
    gap: 0.5rem 0.6rem;
  }

  /* That's the height of the message, the ropes and the gap between them. */
  .deck.has-result { grid-template: "message" minmax(8.4rem, auto) "tools" auto / minmax(0, 1fr) }
}

/* This lets the score share a row with four buttons that are large enough for a finger. */
@media (width < 360px) {
  .stage > header { column-gap: 0.2rem; padding-inline: 0.5rem }
  .stage nav { gap: 0.1rem }
  .score { font-size: 0.8rem }
}

/* A long name takes two small lines, in the room that the game's title and one large line had. */
@media (width < 1300px) {
  .is-long p { display: none }
  .stage .is-long h1 { font-size: clamp(0.8rem, 2.4vw, 1.3rem) }
}

@media (width < 540px) {
  .stage .is-long h1 { font-size: 1.05rem }
}

/* The editor's controls stand beside its picture wherever there's more room there than under it. */
@media (orientation: landscape) and (width >= 540px) {
  .game.is-editing { grid-template: 100dvh / minmax(0, 1fr) clamp(14.5rem, 30vw, 22rem) }
}
