.workbench { display: grid; grid-template-columns: minmax(0, 1fr) 18rem; gap: 1rem; align-items: start }
.results { display: grid; gap: 1rem }
