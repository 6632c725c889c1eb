.landmark { fill: none; stroke: var(--ink); stroke-width: 1.6; stroke-linecap: round; stroke-linejoin: round }

.berry { fill: var(--berry) }
.brick { fill: #dc9270 }
.cream { fill: #fffaec }
.fire { fill: #f29441 }
.gold { fill: #ecc565 }
.ink { fill: var(--ink) }
.leaf { fill: #74a35a }
.red { fill: #c9604b }
.slate { fill: #7d8ba0 }
.stone { fill: #d2ccc0 }
.water { fill: #9ccbdc }
.wood { fill: #a67c52 }

.apples { stroke: #d8452f; stroke-width: 5 }
.rushes { stroke: #8a5f3a; stroke-width: 4 }
.smoke { stroke: #fff; stroke-width: 3.5; opacity: .9 }
