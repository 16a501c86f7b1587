.sheet { display: grid; grid-template-columns: minmax(0, 1fr); gap: 4mm; background: white; color: #131a22; font-size: 10pt }

/* If a long name stuck out, the browser would shrink the whole page to fit it, cutout and all. */
.sheet { overflow-wrap: anywhere }
h2, p, dl, dd, ol { margin: 0 }
header { display: flex; flex-wrap: wrap; justify-content: space-between; align-items: baseline; gap: 0 4mm; padding-bottom: 2mm; border-bottom: 2px solid }
h2 { font-size: 20pt }
header p { font-weight: 600 }
dt, footer { color: #4a5561 }
footer { padding-top: 2mm; border-top: 1px solid #b8c0c8; font-size: 8pt }

/* "4 3/8 in" would be misread if it broke across two lines. */
.length { white-space: nowrap }

.figures { display: flex; flex-wrap: wrap; justify-content: space-between; gap: 2mm 5mm }
.figures div { display: block }
.figures dd { font-size: 15pt; font-weight: 700 }
.route { display: grid; grid-template-columns: 3fr 2fr; gap: 6mm; align-items: center }
.picture { display: grid; gap: 1mm; font-size: 8pt }
.legs { display: block }
.legs div { display: flex; justify-content: space-between; gap: 3mm; padding: 1mm 0; border-top: 1px solid #dde2e7; font-variant-numeric: tabular-nums }
.legs dd { flex: none }
.legs div:last-child { border-color: currentColor; font-weight: 700 }
.steps { padding-inline-start: 5mm }
.cutout { break-inside: avoid }

@media screen {
  .sheet { max-width: 204mm; margin: 0 auto 1.5rem; padding: min(12mm, 4vw); border-radius: 4px; box-shadow: 0 0 0 1px #0002, 0 6px 24px #0002 }
  .cutout { overflow-x: auto }
}
@media screen and (max-width: 40rem) { .route { grid-template-columns: 1fr } }
@media print { .sheet + .sheet { break-before: page } }
