/* The picture stays taller than it's wide on an upright phone, where the camera then comes closest. */
.stage { min-height: min(102vw, 60dvh) }

.panel { display: flex; flex-direction: column; gap: 0.45rem; padding: 0.5rem 0.75rem }
.panel > * { flex: none }
.panel p { margin: 0 }
.message { display: grid; align-items: center; min-height: 2.7em; font-size: 0.92rem; line-height: 1.35; text-align: center }
.is-refusal { color: #ffab91 }
.unsaved { color: var(--gold); font-size: 0.85rem; text-align: center }

.buttons { display: flex; flex-wrap: wrap; align-items: center; gap: 0.3rem }
.buttons button { flex: 1 1 auto; padding-inline: 0.45rem; touch-action: manipulation }
.buttons [aria-pressed="true"] { border-color: var(--gold); background: rgb(255 211 77 / 0.16); color: var(--gold) }
.request select { flex: 0 1 6.5rem; width: auto; min-width: 0 }
.finish { margin-top: auto }
.launch { align-items: stretch }
.launch > :global(button) { flex: 1 1 0; height: auto }

fieldset { display: flex; flex-direction: column; gap: 0.3rem; min-width: 0; margin: 0; padding: 0; border: 0 }
legend { position: absolute; clip-path: inset(50%) }
.roomy { display: none }

/* These are the stones' colors in scene/carver.stet. */
.width-1 { --stone: #d08a62 }
.width-2 { --stone: #aebbb4 }
.width-3 { --stone: #a89aa0 }

.pair { display: flex; flex: 1 1 auto; gap: 1px }
.pair button { box-shadow: inset 0 -3px var(--stone) }
.pair button:first-child { border-start-end-radius: 0; border-end-end-radius: 0 }
.pair button:last-child { min-width: 2.25rem; border-start-start-radius: 0; border-end-start-radius: 0 }
.pair svg { width: 1rem; height: 1rem; fill: #f6efe0; stroke: #8d837b; stroke-width: 2.5; stroke-linejoin: round }

/* A message never needs more than its room, so the picture doesn't move under a finger. */
@media (width < 380px) {
  .message { min-height: 4.05em }
}

@media (orientation: landscape) and (width >= 540px) {
  .stage { min-height: 0 }
  .panel { max-height: 100dvh; padding-top: 0; overflow-y: auto }
  .message { position: sticky; top: 0; z-index: 1; min-height: 4.6em; background: var(--basalt) }
}

@media (orientation: landscape) and (width >= 900px) and (height >= 600px) {
  .panel { gap: 1rem; padding: 0 1.1rem 1.1rem }
  .message { min-height: 5.4em; font-size: 1.02rem }
  .roomy { display: flex }
  legend { position: static; margin-bottom: 0.4rem; padding: 0; clip-path: none; font: 700 1.05rem var(--font-heading) }
  .tools-row button:nth-child(-n + 2) { flex-basis: 40% }
  .pair { flex-basis: 100% }
  .pair button { flex-basis: 50% }
  .launch .primary { min-height: 3.4rem; font-size: 1.2rem; font-weight: 700 }
}
