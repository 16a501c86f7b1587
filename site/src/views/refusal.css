section { display: grid; gap: 0.5rem; padding: 0.8rem 1rem; border: 1px solid var(--border); border-radius: 14px; background: var(--card) }
h3, p { margin: 0 }
ol { display: grid; gap: 0.6rem; margin: 0; padding-inline-start: 1.2rem }
b { font-weight: 600; overflow-wrap: anywhere }
span { display: block; color: var(--muted-foreground) }
