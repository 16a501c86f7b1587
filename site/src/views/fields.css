details { margin: 0; padding: 0 0.9rem; border: 0; border-top: 1px solid var(--border); border-radius: 0 }
summary { padding: 0.6rem 0; font-weight: 600 }
.fields { display: grid; grid-template-columns: repeat(2, minmax(0, 1fr)); gap: 0.6rem; align-items: end; margin: 0 0 0.9rem }
.fields > small, .fields > fieldset, .fields > :global(.whole) { grid-column: 1 / -1 }
.fields :global(label) { gap: 0.2rem; margin: 0; font-size: 0.8rem }
fieldset.fields { margin: 0; padding: 0.6rem; border: 1px solid var(--border); border-radius: 10px }
legend { margin: 0; padding: 0 0.3rem; font-size: 0.8rem }
input { width: 100%; min-width: 0; font-variant-numeric: tabular-nums }
.input:has(:invalid) { outline: 2px solid #d33 }
