.windshield { margin: 0; border-radius: 14px; background: var(--cab); overflow: hidden }
svg { display: block; width: 100%; outline: none; cursor: crosshair; touch-action: none; user-select: none }
.windshield:has(:focus-visible) { outline: 3px solid var(--ring); outline-offset: 2px }
.camera { cursor: grab }
.dragging, .dragging .camera { cursor: grabbing }
p { margin: 0; padding: 0.7rem 0.75rem 0; color: #c9d4de; text-align: center }
b { color: white }

.glass { fill: var(--dirt); stroke: #0c1218; stroke-width: 26; stroke-linejoin: round; paint-order: stroke }
.wiped { fill: var(--wiped); background: var(--wiped); stroke: #a9c6d6; stroke-width: 1.5 }
.tint { fill: var(--tint); background: var(--tint); fill-opacity: 0.7 }
.workable { fill: var(--workable); background: var(--workable); fill-opacity: 0.8 }
.centerline { stroke: #0005; stroke-width: 1.5; stroke-dasharray: 26 8 4 8 }
.protected { fill: var(--driver); fill-opacity: 0.06; stroke: var(--driver); stroke-width: 3; stroke-dasharray: 14 9 }
.between { fill: #8b4fe0; opacity: 0.2 }
text { fill: color-mix(in srgb, var(--driver) 70%, black); font-weight: 600; text-anchor: middle; dominant-baseline: central }
.shadow { fill: var(--driver); fill-opacity: 0.45; stroke: var(--driver); stroke-width: 2 }
.arm { stroke: #596675; stroke-width: 8; stroke-linecap: round }
.blade { stroke: #222c37; stroke-width: 13 }
.pivot { fill: var(--cab); stroke: #8b99a8; stroke-width: 6 }
.mirror { fill: #9fb0bf; stroke: #222c37; stroke-width: 6 }

.template { fill: #fff5; stroke: #131a22; stroke-width: 3; stroke-dasharray: 8 6 }
.body { fill: #131a22; fill-opacity: 0.82; stroke: white; stroke-width: 4 }
.failing .body { stroke: #ff4d4d; stroke-width: 7 }
.view { fill: var(--view); background: var(--view); fill-opacity: 0.8; stroke: #7a5600; stroke-width: 1.5 }
.lens { fill: #3b9ae1; stroke: white; stroke-width: 3 }

.windshield :global(.area-key) { --key-align: center; padding: 0 0.75rem 0.6rem; color: white; font-size: 0.8rem }
figcaption { display: flex; flex-wrap: wrap; justify-content: center; gap: 0.25rem 0.9rem; padding: 0 0.75rem 0.7rem; color: #c9d4de; font-size: 0.75rem }
figcaption span { display: flex; align-items: center; gap: 0.35rem }
i { width: 0.8rem; height: 0.8rem; border-radius: 3px }
i.protected { border: 1.5px dashed #c9a5ff }
i.between { background: #cdbdf2; opacity: 1 }
i.shadow { background: linear-gradient(135deg, #8b4fe0 50%, #d95f0e 50%) }
i.fitting { background: var(--fitting) }
i.sticker { background: var(--sticker) }
i.no_mount { border: 2px dotted #e9a46f }
