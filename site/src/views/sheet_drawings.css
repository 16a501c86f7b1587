svg { display: block; fill: none; stroke: #131a22 }
text { fill: #131a22; stroke: none }

.overview { width: 100%; stroke-width: 6; font-size: 66px; --area-line: 5 }
.faint { fill: #0000000a; stroke: #aab3bc; stroke-width: 3 }
.overview .guide { stroke-width: 2.5; stroke-dasharray: 30 12 6 12 }
.cable { stroke: #d9480f; stroke-width: 16; stroke-linejoin: round; stroke-linecap: round }
.body { fill: #131a22 }

.full-size { width: 180mm; max-width: none; margin: auto; stroke-width: 0.4; font-size: 3px; text-anchor: middle }
.full-size .guide { stroke-width: 0.15; stroke-dasharray: 3 1 0.5 1 }
