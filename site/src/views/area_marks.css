.area { stroke: #222c37; stroke-width: var(--area-line, 4); fill-opacity: 0.75 }
.fitting { fill: var(--fitting); stroke-width: calc(var(--area-line, 4) * 1.75) }
.sticker { fill: var(--sticker) }
.no_mount { fill: var(--no-mount); fill-opacity: 0.16; stroke: var(--no-mount); stroke-dasharray: 0 calc(var(--area-line, 4) * 3.5); stroke-width: calc(var(--area-line, 4) * 2); stroke-linecap: round }
.area.failing { stroke: #e01b1b; stroke-width: 12 }

.area-name { fill: #131a22; stroke: #fffd; stroke-width: 0.22em; stroke-linejoin: round; paint-order: stroke; font-weight: 600; dominant-baseline: central }
.area-name.failing { fill: #c01515 }
.halo { stroke: white; stroke-width: calc(var(--area-line, 4) * 2.25); stroke-linecap: round }
.tip { fill: #131a22; stroke: white; stroke-width: calc(var(--area-line, 4) / 2) }
.leader { stroke: #131a22; stroke-width: var(--area-line, 4); stroke-linecap: round }
.disc { fill: white; stroke: #131a22; stroke-width: calc(var(--area-line, 4) / 2) }
.area-name, .halo, .leader, .tip, .disc { pointer-events: none }

.area-key { display: flex; flex-wrap: wrap; justify-content: var(--key-align, start); gap: 0.25em 1.2em; margin: 0; padding: 0; list-style: none; overflow-wrap: anywhere }
li { margin: 0 }
b { display: inline-block; min-width: 1.5em; padding: 0 0.25em; border: 1px solid #131a22; border-radius: 1em; background: white; color: #131a22; line-height: 1.4; text-align: center }
