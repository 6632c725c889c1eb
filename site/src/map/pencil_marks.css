.pencilled, .hatching { pointer-events: none }
.hatching, .hatching-sample { fill: none; stroke: var(--pencil); stroke-width: 30; stroke-dasharray: 1.6 6; opacity: .7 }
.pencil-tag { fill: #fff; stroke: var(--pencil); stroke-width: 1.8; stroke-dasharray: 4 2.5 }
text { fill: var(--pencil); font-family: var(--font-sans); font-size: 17px; font-style: italic; font-weight: 700; text-anchor: middle }

/* It grows as the sign does. */
.beside-sign { scale: var(--marker-scale, none) }
