.handful { animation: ripen .6s ease-out }
@keyframes ripen { from { scale: 0 } 70% { scale: 1.4 } }

.leaves { fill: #3f7a3c; stroke: var(--paper); stroke-width: 1 }
.rim { fill: var(--paper) }
.drupelet { fill: #5d2370; stroke: #2c0f36; stroke-width: .9 }
.shine { fill: #dcb4ea }
