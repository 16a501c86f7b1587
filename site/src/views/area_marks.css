.area { stroke: #222c37; stroke-width: var(--area-line, 4); fill-opacity: 0.75 }
.fitting { fill: var(--fitting); stroke-width: calc(var(--area-line, 4) * 1.75) }
.sticker { fill: var(--sticker) }
.no_mount { fill: var(--no-mount); fill-opacity: 0.16; stroke: var(--no-mount); stroke-dasharray: 0 calc(var(--area-line, 4) * 3.5); stroke-width: calc(var(--area-line, 4) * 2); stroke-linecap: round }
.area.failing { stroke: #e01b1b; stroke-width: 12 }

.area-name { fill: #131a22; stroke: #fffd; stroke-width: 0.22em; stroke-linejoin: round; paint-order: stroke; font-size: var(--area-text, 24px); font-weight: 600; dominant-baseline: central }
.area-name.failing { fill: #c01515 }
