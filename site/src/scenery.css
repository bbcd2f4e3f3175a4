.clouds { --zenith: #191654; --midway: #5a3f9e; --horizon: #f0a3b8; --far: #b98bcf; --middle: #dcb0dd; --near: #fae3ef }
.sea { --zenith: #0b1c4d; --midway: #1f5590; --horizon: #f5c0a0; --far: #3f8fb5; --middle: #2a6fa0; --near: #194c80 }
.forest { --zenith: #0c1838; --midway: #1c5060; --horizon: #9fd6ae; --far: #357a72; --middle: #1e565a; --near: #0f3440 }
.snow { --zenith: #0b1540; --midway: #1d5a78; --horizon: #8fe6c8; --far: #5f78b8; --middle: #b9c9f0; --near: #eef2ff }
.meadow { --zenith: #231a58; --midway: #7a468f; --horizon: #ffc48f; --far: #6f9f86; --middle: #467f6c; --near: #285c55 }

.zenith { stop-color: var(--zenith) }
.midway { stop-color: var(--midway) }
.horizon { stop-color: var(--horizon) }
.far { fill: var(--far) }
.middle { fill: var(--middle) }
.near { fill: var(--near) }
.stalk { fill: none; stroke: var(--far); stroke-width: 1.5 }

.star { fill: white; opacity: 0.8; animation: twinkle 2.4s ease-in-out infinite alternate }
.firefly { fill: #f4ff9a }
.sway { animation: sway 7s ease-in-out infinite alternate }
.middle.sway { animation-direction: alternate-reverse }

@keyframes twinkle { to { opacity: 0.15 } }
@keyframes sway { from { translate: -18px } to { translate: 18px } }
