/* The header, in play and in the editor. It has a heading or a name's field, a score and a menu.
   src/stage.stet measures it, and fits the field under it, however tall it turns out. */
.stage > header {
  /* Two rows come to 94 pixels: the padding, the heading, a gap, and buttons that suit a finger. */
  --two-row-height: 5.875rem;
  --two-row-padding: 0.3rem 0.75rem 0;

  position: relative;
  isolation: isolate;
  display: flex;
  align-items: center;
  gap: 0.75rem;
  min-height: 3.5rem;
  padding: 0.5rem 1.25rem 0;
  text-shadow: 0 1px 3px rgb(10 20 40 / 0.6);
  pointer-events: none;
}

.stage > header::before {
  content: "";
  position: absolute;
  inset: 0 0 -2rem;
  z-index: -1;
  background: radial-gradient(28rem 5.5rem at 0 0, var(--scrim), transparent),
    radial-gradient(34rem 5.5rem at 100% 0, var(--scrim), transparent);
}

/* The header's shading reaches over the field, so only its words and buttons take a press. */
.stage > header > * { pointer-events: auto }

/* The heading, in play. */
.stage hgroup { display: block; margin-inline-end: auto; min-width: 0 }
.stage hgroup h1 { margin: 0; font-size: 1.7rem; line-height: 1.15; white-space: nowrap }
.stage .named h1 { white-space: pre-wrap; overflow-wrap: anywhere }

.stage hgroup p {
  margin: 0;
  color: inherit;
  font-size: 0.72rem;
  font-weight: 600;
  letter-spacing: 0.12em;
  text-transform: uppercase;
}

/* The name's field, in the editor. */
.name { flex: 0 1 26rem; min-width: 0; margin-inline-end: auto }

.name h1 {
  margin: 0;
  font: 600 0.72rem/1.3 var(--font-sans);
  letter-spacing: 0.12em;
  text-transform: uppercase;
  white-space: nowrap;
}

.name input {
  width: 100%;
  height: 2rem;
  min-height: 0;
  padding: 0 0.5rem;
  border-color: rgb(255 255 255 / 0.4);
  border-radius: 8px;
  background: rgb(20 26 48 / 0.5);
  color: var(--cream);
  font: 700 1.2rem var(--font-heading);
}

.name input::placeholder { color: rgb(251 243 226 / 0.75) }

/* The score, which in the editor is the verdict on the par. */
.score { display: grid; margin: 0; font-size: 0.875rem; line-height: 1.2; text-align: end; white-space: nowrap }
.score strong { font: 700 1.35rem/1.15 var(--font-heading) }
.is-editing .score span { min-height: 1.2em }

/* The menu. */
.stage nav { display: flex; gap: 0.35rem; margin-inline-start: 0.5rem }
.stage nav button { border: 0; background: rgb(20 26 48 / 0.5); color: var(--cream) }
.stage nav button:hover { background: rgb(20 26 48 / 0.75) }
.stage nav [aria-pressed="true"] { color: var(--gold) }

@media (pointer: coarse) {
  .stage nav button { min-width: 44px }
}

/* The rest goes from wide to narrow. */

/* A long name takes two small lines, in the room that the game's title and one large line had. */
@media (width < 1300px) {
  .is-long p { display: none }
  .stage .is-long h1 { font-size: clamp(0.8rem, 2.4vw, 1.3rem) }
}

@media (width < 900px), (height < 480px) {
  .stage hgroup h1 { font-size: 1.4rem }
  .score strong { font-size: 1.1rem }
}

@media (540px <= width < 620px) {
  .stage > header { gap: 0.5rem; padding-inline: 0.75rem }
  .stage hgroup h1 { font-size: 1.2rem }
}

/* The heading has a row to itself, above the score and the menu. */
@media (width < 540px) {
  .stage > header { flex-wrap: wrap; gap: 0.15rem 0.5rem; min-height: var(--two-row-height); padding: var(--two-row-padding) }
  .stage > header::before { background: linear-gradient(var(--scrim) 30%, transparent) }
  .stage hgroup { flex: 1 0 100% }
  .stage .is-long h1 { font-size: 1.05rem }
  .score { margin-inline-end: auto; text-align: start }
  .stage nav { gap: 0.2rem; margin: 0 }
}

/* This lets the score share a row with four buttons that are large enough for a finger. */
@media (width < 360px) {
  .stage > header { column-gap: 0.2rem; padding-inline: 0.5rem }
  .score { font-size: 0.8rem }
  .stage nav { gap: 0.1rem }
}

/* The editor's controls may stand beside its picture, so there it's the picture's width, and not the
   window's, that calls for two rows. Only the editor has a container, so play is left as above. */
.is-editing .stage { container-type: inline-size }

@container (width < 540px) {
  .stage > header { flex-wrap: wrap; gap: 0.2rem 0.4rem; min-height: var(--two-row-height); padding: var(--two-row-padding) }
  .name { flex-basis: 100% }
  .score { flex: 1 1 0; min-width: 0; font-size: 0.8rem; text-align: start }
}

/* The longest verdict's two lines always have their room, so the picture doesn't move as it comes. */
@container (width < 380px) {
  .is-editing .score span { min-height: 2.4em; white-space: normal }
}
