path { stroke-linecap: round; stroke-linejoin: round }

.tuft { fill: none; stroke-width: 1.4 }

.shadow { fill: #3f5a2c; opacity: .16 }
.trunk { stroke: #7a5c40; stroke-width: 4 }
.crown { fill: #7ea463 }
.shade-1 .crown { fill: #6c9658 }
.shade-2 .crown { fill: #8fb06a }
.shade-3 .crown { fill: #c6b057 }
.glint { fill: none; stroke: #fff; stroke-width: 2.5; opacity: .22 }

/* Dashes of no length with round ends make a row of bushes. */
.hedge { fill: none; stroke: #5d8a4c; stroke-width: 31; stroke-dasharray: 0 17 }
.hedge.leaves { stroke: #76a05b; stroke-width: 25; stroke-dasharray: 0 23 }
.track { fill: none; stroke: #f6e9c6; stroke-width: 13 }

.curb { fill: none; stroke: #a59d90; stroke-width: 22 }
.road, .road-sample { fill: none; stroke: #d3cdc1; stroke-width: 18 }
.road-line { fill: none; stroke: #f6f2e8; stroke-width: 1.8; stroke-dasharray: 7 10 }

/* The key's road is a little narrower, and is cut off square. */
.sample path { stroke-linecap: butt }
.sample .curb { stroke-width: 20 }
.sample .road-sample { stroke-width: 16 }
