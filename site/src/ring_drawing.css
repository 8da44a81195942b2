svg { display: block; width: 100%; max-width: 13rem; margin-inline: auto }
.band { fill: none; stroke: var(--input); stroke-dasharray: 2 4 }
.dot { fill: var(--card); stroke: var(--input) }
.reached .band { fill: var(--primary); fill-opacity: .09; stroke: var(--primary); stroke-opacity: .4; stroke-dasharray: none }
.reached .dot { fill: var(--primary); stroke: none }
.home { fill: var(--foreground) }
