path { fill: none; stroke-linecap: round }

.footprints, .sample.dots { stroke: var(--trail); stroke-dasharray: 0 13 }
.trail { stroke: var(--trail); stroke-width: 9 }
.passed-up, .sample.passed { stroke: var(--passed-up); stroke-width: 4.5; stroke-dasharray: 9 10 }
.picking { stroke: var(--berry); stroke-width: 10 }
.better-walk, .sample.better { stroke: var(--better-walk); stroke-width: 5.5 }

/* On the map, the dots' size goes by how likely the lane is. */
.sample.dots { stroke-width: 7 }
