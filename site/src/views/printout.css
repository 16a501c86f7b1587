.controls { display: flex; flex-wrap: wrap; align-items: center; gap: 0.5rem 1rem; max-width: 204mm; margin: 0 auto 1rem }
p { margin: 0 auto 0 0 }
@media print { .controls { display: none } }
