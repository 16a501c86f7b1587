.workbench { display: grid; grid-template: "forms drawing results" / 18rem minmax(0, 1fr) 17rem; gap: 1rem; align-items: start }
.drawing { grid-area: drawing }
.results { grid-area: results; display: grid; gap: 1rem }
.forms { grid-area: forms; display: grid; gap: 1rem }
.forms section { min-width: 0; border: 1px solid var(--border); border-radius: 14px; background: var(--card) }
h2 { margin: 0; padding: 0.6rem 0.9rem; color: var(--muted-foreground); font-size: 0.8rem; font-weight: 500 }

/* The drawing stays in sight while a long form is scrolled. */
@media (width > 72rem) {
  .drawing, .results { position: sticky; top: 1rem }
}
@media (width <= 72rem) {
  .workbench { grid-template: "drawing results" auto "drawing forms" 1fr / minmax(0, 1fr) 18rem }
  .drawing { position: sticky; top: 1rem }
}

/* On a phone, the verdict comes straight after the drawing, ahead of the small pictures. */
@media (width <= 48rem) {
  .workbench { display: flex; flex-direction: column; align-items: stretch }
  .drawing { display: contents }
  .drawing :global(.outlooks), .forms { order: 1 }
}
