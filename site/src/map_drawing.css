svg { display: block; width: 100%; height: min(28rem, 85vw); background: light-dark(#eef2e4, #1c211a) }
text { text-anchor: middle; dominant-baseline: central }
line { stroke: light-dark(#ddd5c0, #45423a); stroke-width: 7; stroke-linecap: round }
.length { font-size: 4.5px; fill: var(--foreground) }

.house path { fill: var(--card); stroke: var(--foreground); stroke-width: .6; stroke-linejoin: round }
.house text { font-size: 6px; font-weight: 600; fill: var(--foreground) }
.vacant path { stroke-dasharray: 1.5 1.5 }
.vacant text { font-weight: 400; fill: var(--muted-foreground) }
