.tansy { pointer-events: none }
.shadow { fill: var(--ink); opacity: .25 }
.figure { fill: none; stroke: var(--ink); stroke-width: 1.5; stroke-linecap: round; stroke-linejoin: round }
.leg { stroke: #b9322a; stroke-width: 4; transform-origin: 0 -12px }
.coat { fill: #ffc928 }
.hair { fill: #b65a25 }
.face { fill: #fbd9bb }
.eyes { stroke-width: 2.2 }
.juice { stroke: #93308f; stroke-width: 2 }

.walking .figure { animation: skip .18s ease-out infinite alternate }
.walking .leg { animation: swing .18s infinite alternate }
.walking .leg.other { animation-direction: alternate-reverse }

@keyframes skip { to { translate: 0 -4px } }
@keyframes swing { from { rotate: -16deg } to { rotate: 16deg } }
