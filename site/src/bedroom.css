.bedroom { display: block; width: 100%; overflow: visible }

.sky { fill: #232a78; transition: fill 2s }
.stars { fill: #eeeaff; transition: opacity 2s }
.moon { fill: var(--gold) }
.sun { fill: #fff1c2; opacity: 0; transition: opacity 2s }
.sleepless .sky { fill: #e89b8d }
.sleepless .stars { opacity: 0 }
.sleepless .sun { opacity: 1 }

.shade { fill: #5d59a8; transition: fill 0.2s }
.lamplight { opacity: 0; transition: opacity 0.3s }
.jolted .shade { fill: var(--gold) }
.jolted .lamplight { opacity: 1 }
.clock { fill: #86e8cf; font: 600 16px ui-monospace, monospace }

.sleeper { transform: translate(250px, 234px) rotate(42deg); transition: transform 1.4s }
.sleepless .sleeper { transform: translate(252px, 206px) rotate(14deg) }
.jolted .sleeper { transform: translate(236px, 186px); transition: transform 0.25s cubic-bezier(0.3, 1.7, 0.6, 1) }
.skin { fill: #dba17f }
.eyelid { transform-box: fill-box; transform-origin: top; transition: scale 1.2s }
.feature { fill: none; stroke: #4a2438; stroke-width: 1.8; stroke-linecap: round }

.quilt { transform-origin: 0 320px; animation: breathe 3s ease-in-out infinite alternate }
.jolted .cat { animation: startle 0.5s }
.bubbles { fill: var(--panel) }
.snores { fill: var(--gold); font: italic 20px var(--font-heading); animation: snore 3s ease-in-out infinite alternate }

@keyframes breathe { to { scale: 1 1.025 } }
@keyframes startle { 40% { translate: 0 -34px } }
@keyframes snore { to { opacity: 0.5; translate: 3px -6px } }

@media (max-width: 56rem) {
  .bubbles { display: none }
}
