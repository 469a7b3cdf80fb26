.needle-strip { flex: 1 1 20rem; min-width: 0; max-height: 3.4rem }
.repeat { --thread: var(--yarn) }
.needle-strip .loops { stroke: var(--thread) }
text { fill: var(--muted-foreground); text-anchor: middle }
.break { stroke: #3d2c14; stroke-width: 3; stroke-linecap: round; stroke-dasharray: 0 10 }
.divided { max-height: 4.8rem }
