.workbench, .workbench :global(canvas) { touch-action: none; user-select: none }
.workbench { cursor: crosshair }
.workbench:focus-visible { outline: none }
.workbench:focus-visible::after { content: ""; position: absolute; inset: 0; border: 2px solid var(--gold); pointer-events: none }

.whereabouts {
  position: absolute;
  inset: auto auto 0.4rem 50%;
  width: max-content;
  max-width: 96%;
  margin: 0;
  padding: 0.1rem 0.7rem;
  translate: -50%;
  border-radius: var(--radius);
  background: var(--scrim);
  font-size: 0.85rem;
  pointer-events: none;
}

.whereabouts:empty { padding: 0 }
