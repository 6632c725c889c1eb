.lane, [role=button] { cursor: pointer; outline: none }
text { text-anchor: middle; font-family: var(--font-sans); font-weight: 700; fill: var(--ink) }

.reach { fill: none; stroke: transparent; stroke-width: 46; stroke-linecap: round; transition: stroke .15s }
.shade { fill: none; stroke: #4a3b3055; stroke-width: 14; stroke-linecap: round }

/* A spot always belongs to the same lane or place, so nothing that comes and goes takes a press.
   A pad that's always there takes it instead. */
.gate, .narrowed, .pip-board, .pip, .fork { pointer-events: none }
.pad { fill: transparent }

.milestone { fill: var(--paper); stroke: var(--ink); stroke-width: 1.6 }
.minutes { font-size: 17px }
.pip-board { transition: fill .6s; stroke: var(--ink); stroke-width: 1.2 }
.pip { fill: none; stroke: var(--berry); stroke-width: 1.3 }
.pip.certain { fill: var(--berry) }

.narrowed { fill: #ffd75e99; stroke: #e0a100; stroke-width: 2.5; animation: ring .5s ease-out }
@keyframes ring { from { scale: 2; opacity: 0 } }

.gate { opacity: 0; scale: .1 1; transition: scale .25s, opacity .15s }
.gate path { fill: none; stroke-linecap: round }
.outline { stroke: var(--ink); stroke-width: 7 }
.bars { stroke: var(--gate); stroke-width: 4.2 }
.gate.shut { opacity: 1; scale: 1 1 }

.green { fill: #f6e9c6; stroke: #5d8a4c; stroke-width: 3; transition: fill .15s }
.nameplate { fill: var(--paper); stroke: var(--ink); stroke-width: 1.2 }
.name { font-family: var(--font-heading); font-size: 15px }
[aria-pressed=true] > .green { fill: #ffe08a; stroke: var(--berry); stroke-width: 4 }

.fork-board { fill: var(--trail); stroke: var(--paper); stroke-width: 1.5 }
.fork-board.will { fill: #1d6b34 }
.fork-board.might { fill: #a35a00 }
.fork-board.cannot { fill: #6b665f }
.settling { fill: none; stroke: #fff; stroke-width: 2.8; stroke-linecap: round; stroke-linejoin: round }
.half-moon { stroke-width: 1.8 }
.half-moon path { fill: #fff }
.fork-ways { fill: #fff; font-size: 16px }

:focus-visible .milestone, :focus-visible .green { stroke: #1a56db; stroke-width: 5 }

@media (hover: hover) {
  .lane:hover:not(.closed) .reach { stroke: #ffffff59 }
  .place:hover .green { fill: #fff3c4 }
}

/* village_map.css sets these on a phone. */
.sign, .fork, .fork-pad, .name, .nameplate { scale: var(--marker-scale, none) }
.fork, .fork-pad { translate: var(--fork-shift, none) }
.name, .nameplate { translate: var(--name-shift, none) }
