section { border: 1px solid var(--border); border-radius: 14px; background: var(--card); overflow: hidden }
h2, h3, p { margin: 0 }
header { padding: 0.8rem 1rem; background: #13774a; color: white; font-variant-numeric: tabular-nums }
.failing header { background: #b92b2b }
h2 { color: inherit; font-size: 1.15rem }
ul { display: grid; gap: 0.4rem; margin: 0; padding: 0.8rem 1rem; list-style: none }
li { display: flex; gap: 0.5rem; overflow-wrap: anywhere }
li :global(svg) { flex: none; margin-top: 0.15rem }
.kept :global(svg) { color: light-dark(#13774a, #5ad89b) }
.broken { color: light-dark(#b92b2b, #ff8f8f); font-weight: 600 }
.status-panel { display: grid; gap: 0.5rem; padding: 0.8rem 1rem; overflow-wrap: anywhere }
