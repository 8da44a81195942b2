svg { display: block; width: 100%; height: min(32rem, 85vw); background: light-dark(#eef2e4, #1c211a) }
text { text-anchor: middle; dominant-baseline: central }
line { stroke: light-dark(#ddd5c0, #45423a); stroke-width: 7; stroke-linecap: round }
.length { font-size: 5.5px; fill: var(--foreground) }
.street { text-anchor: start; font: italic 9px var(--font-heading); fill: var(--foreground); pointer-events: none }

.house path { fill: var(--wall, var(--card)); stroke: var(--foreground); stroke-width: .6; stroke-linejoin: round }
.house text { font-size: 7px; font-weight: 600; fill: var(--number, var(--foreground)) }
.vacant path { stroke-dasharray: 1.5 1.5 }
.vacant text { font-weight: 400; fill: var(--muted-foreground) }

.house { cursor: pointer }
.house:hover path { stroke-width: 1.4 }
.chosen { --wall: var(--foreground); --number: var(--background) }
.ring-1 { --wall: #b4472b; --number: white }
.ring-2 { --wall: #ec9a63; --number: #2b1a10 }
.ring-3 { --wall: #f9dfa6; --number: #2b1a10 }

.legend { margin-top: .5rem; font-size: .8rem; color: var(--muted-foreground); --gap: .25rem 1rem }
.legend i { display: inline-block; width: .75rem; height: .75rem; margin-inline-end: .35rem; vertical-align: -1px; border: 1px solid var(--foreground); border-radius: 2px; background: var(--wall, var(--card)) }
.legend .vacant { border-style: dashed }
