/* The picture stays taller than it's wide on an upright phone, where the camera then comes closest. */
.stage { container-type: inline-size; min-height: min(102vw, 60dvh) }

.name { flex: 0 1 26rem; min-width: 0; margin-inline-end: auto }

.name h1 {
  font: 600 0.72rem/1.3 var(--font-sans);
  letter-spacing: 0.12em;
  text-transform: uppercase;
}

.name input {
  width: 100%;
  height: 2rem;
  min-height: 0;
  padding: 0 0.5rem;
  border-color: rgb(255 255 255 / 0.4);
  border-radius: 8px;
  background: rgb(20 26 48 / 0.5);
  color: var(--cream);
  font: 700 1.2rem var(--font-heading);
}

.name input::placeholder { color: rgb(251 243 226 / 0.75) }
.score span { min-height: 1.2em }

.panel { display: flex; flex-direction: column; gap: 0.45rem; padding: 0.5rem 0.75rem }
.panel p { margin: 0 }
.message { display: grid; align-items: center; min-height: 2.7em; font-size: 0.92rem; line-height: 1.35; text-align: center }
.is-refusal { color: #ffab91 }
.unsaved { color: var(--gold); font-size: 0.85rem; text-align: center }

.buttons { display: flex; flex-wrap: wrap; align-items: center; gap: 0.3rem }
.buttons button { flex: 1 1 auto; padding-inline: 0.45rem; touch-action: manipulation }
.finish { margin-top: auto }

/* scene/camera.stet leaves room for the header's second row in a picture this narrow. */
@container (width < 540px) {
  .stage > header { flex-wrap: wrap; gap: 0.2rem 0.4rem; padding: 0.3rem 0.75rem 2rem }
  .name { flex-basis: 100% }
  .score { flex: 1 1 0; font-size: 0.8rem; text-align: start; white-space: normal }
}

@media (orientation: landscape) and (width >= 540px) {
  .stage { min-height: 0 }
  .panel { max-height: 100dvh; overflow-y: auto }
}

@media (orientation: landscape) and (width >= 900px) and (height >= 600px) {
  .panel { gap: 1rem; padding: 1.1rem }
  .message { min-height: 5.4em; font-size: 1.02rem }
  .finish .primary { flex-basis: 100%; min-height: 3.4rem; font-size: 1.2rem; font-weight: 700 }
}
