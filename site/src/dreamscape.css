.dreamscape { display: block; width: 100%; border-radius: 1.5rem; text-anchor: middle }

.passage { animation: appear 0.9s backwards }
.passage path { fill: none; stroke: var(--tone); stroke-linecap: round }
.halo { stroke-width: 18; opacity: 0.16 }
.ribbon { stroke-width: 3.5 }
.letter .ribbon { stroke-dasharray: 10 9 }
.category .ribbon { stroke-dasharray: 0 9; stroke-width: 5 }
.passage rect { fill: #171848; stroke: var(--tone) }
.link-name { fill: var(--tone); font-size: 14px }

.vision { --rim: #dcd9fa; animation: swell 0.9s backwards, bob 3.2s ease-in-out infinite alternate }
.nag { --rim: var(--worry) }
.last { --rim: var(--gold); filter: drop-shadow(0 0 22px rgb(255 223 142 / 0.7)) }
.aura { fill: var(--rim); opacity: 0.14 }
.bubble { fill: #29266b; stroke: var(--rim); stroke-width: 1.5 }
.gleam { fill: none; stroke: white; stroke-width: 3; stroke-linecap: round; opacity: 0.35 }
.picture { font-size: 46px }
.name { fill: var(--rim); font: 16px var(--font-heading); letter-spacing: 0.06em }
.constellation { fill: none; stroke: #fff1c2; opacity: 0.55 }
.sheep { font-size: 36px; animation: bob 0.9s ease-out infinite alternate }

@keyframes appear { from { opacity: 0 } }
@keyframes swell { from { opacity: 0; scale: 0.3 } }
@keyframes bob { to { translate: 0 -7px } }
