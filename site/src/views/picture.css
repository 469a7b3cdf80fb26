.fabric { display: block; width: 100%; max-height: calc(100dvh - 11rem) }

.course { --tone: var(--yarn); --shadow: color-mix(in srgb, var(--yarn) 66%, black) }
.course.ahead {
  --tone: color-mix(in srgb, var(--yarn) 27%, var(--card));
  --shadow: color-mix(in srgb, var(--yarn) 46%, var(--card));
}

rect { fill: var(--shadow); shape-rendering: crispEdges }
.layer-flat { fill: var(--tone) }
.layer-raised { fill: color-mix(in srgb, var(--tone) 92%, white); stroke: var(--shadow); stroke-width: .9 }
.layer-holes { fill: var(--card) }
.neck-edge { stroke: var(--card); stroke-width: 2.5px; vector-effect: non-scaling-stroke }
.pin { fill: var(--thread); stroke: var(--thread); stroke-width: 1.5 }
.ahead .pin { fill: var(--card) }
text { fill: var(--muted-foreground); text-anchor: end }

.edges { display: flex; justify-content: space-between; gap: .5rem; color: var(--muted-foreground); font-size: .8rem }
