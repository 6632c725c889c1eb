path { fill: none; stroke-linecap: round }

.footprints { stroke: var(--trail); stroke-dasharray: 0 13 }
.trail { stroke: var(--trail); stroke-width: 9 }
.passed-up { stroke: var(--passed-up); stroke-width: 4.5; stroke-dasharray: 9 10 }
.picking { stroke: var(--berry); stroke-width: 10 }
.better-walk { stroke: var(--better-walk); stroke-width: 5.5 }
