.map { display: block; width: 100%; user-select: none; -webkit-tap-highlight-color: transparent }
path { fill: none; stroke-linecap: round }

.footprints { stroke: var(--trail); stroke-dasharray: 0 13 }
