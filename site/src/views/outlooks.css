.outlooks { display: grid; grid-template-columns: repeat(auto-fit, minmax(9rem, 1fr)); gap: 0.6rem; margin-top: 0.75rem }
figure { margin: 0; border: 1px solid var(--border); border-radius: 10px; background: var(--card); overflow: hidden }
figure.failing { outline: 3px solid #d33; outline-offset: -1px }
svg { display: block; width: 100%; background: var(--cab); border-bottom: 3px solid var(--driver, var(--view)) }
figcaption { margin: 0; padding: 0.4rem 0.6rem 0.5rem; color: var(--muted-foreground); font-size: 0.78rem; line-height: 1.35 }
b { display: block; color: var(--foreground); overflow-wrap: anywhere }
.range { white-space: nowrap }

polygon { vector-effect: non-scaling-stroke }
.cab { fill: var(--cab); fill-rule: evenodd }
.dirt { fill: #8a8468; fill-opacity: 0.88 }
.tint { fill: var(--tint); fill-opacity: 0.7 }
.mirror { fill: #9fb0bf; stroke: #222c37 }
.fitting { fill: var(--fitting); stroke: #222c37 }
.sticker { fill: var(--sticker); stroke: #222c37 }
.arm { stroke: #222c37; stroke-width: 6; stroke-linejoin: round }
.required { fill: none; stroke: var(--view); stroke-width: 2.5 }
.protected { fill: none; stroke: var(--driver); stroke-width: 2; stroke-dasharray: 4 3 }
.body { fill: #131a22; stroke: white }
.failing .body { stroke: #ff4d4d; stroke-width: 2 }
