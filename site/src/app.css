.bar { display: flex; flex-wrap: wrap; align-items: center; gap: 0.5rem 1.25rem; padding: 0.6rem 1.25rem; border-bottom: 1px solid var(--border) }
h1 { display: flex; align-items: center; gap: 0.5rem; margin: 0; font-size: 1.05rem }
select { width: 13rem; min-width: 0 }
main { max-width: 110rem; margin: auto; padding: 1rem 1.25rem 2rem }
.tools { display: flex; align-items: center; gap: 0.4rem; min-width: 0; margin-inline-start: auto }
.alert { margin-bottom: 1rem }
.bar :global([role="tablist"]) { margin: 0; border: 0; box-shadow: none }
main :global([role="tabpanel"]) { margin: 0; padding: 0 }

@media print {
  .bar { display: none }
  main { padding: 0 }
}
