.basket { flex: none; width: 88px; height: 88px }
.handle { fill: none; stroke: #a67c52; stroke-width: 4.5 }
.wicker { fill: #d9ab6a; stroke: var(--ink); stroke-width: 1.6 }
.weave { fill: none; stroke: #a67c52; stroke-width: 1.6 }
.room { fill: var(--paper); stroke: #c9bba0; stroke-width: 1.4; stroke-dasharray: 3 3 }
.room.possible { fill: #fbdcec; stroke: var(--berry); stroke-dasharray: none }

.picked { animation: drop .4s ease-in backwards }
@keyframes drop { from { translate: 0 -30px; opacity: 0 } }
