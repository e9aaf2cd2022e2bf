.tint-0 { --tint: #5fdcae }
.tint-1 { --tint: #6ab4ff }
.tint-2 { --tint: #d3a2f5 }

.frosted { fill: var(--tint); stroke: color-mix(in oklab, var(--tint), #10243a 62%); stroke-width: 1.8 }
.gleam { fill: none; stroke: #fff; stroke-width: 2.2; stroke-linecap: round; opacity: .85 }
