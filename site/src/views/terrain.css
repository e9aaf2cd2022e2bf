.layer-0 { fill: color-mix(in oklab, var(--sand), white 45%) }
.layer-1 { fill: var(--sand) }
.layer-2 { fill: color-mix(in oklab, var(--sand), #9a5a36 9%) }
.layer-3 { fill: color-mix(in oklab, var(--sand), #9a5a36 18%) }

.water { fill: color-mix(in oklab, var(--sea), #19c2b8 50%); opacity: .62 }
.ripple { stroke: #fff; stroke-width: 2.5; stroke-linecap: round; stroke-dasharray: 70 14 22 14; opacity: .8; animation: ripple 7s linear infinite }

.rock { fill: color-mix(in oklab, #4d5266, var(--sand) 12%) }
.lit { fill: color-mix(in oklab, #646a7e, var(--sand) 24%) }
.crack { fill: none; stroke: #2b2e40; stroke-width: 1.6; stroke-linecap: round; stroke-linejoin: round; opacity: .3 }
.rim { fill: none; stroke: color-mix(in oklab, #8d93a5, var(--sand) 40%); stroke-width: 3; stroke-linejoin: round }

/* A stretch rises out of level sand when it's picked. */
:global(.ahead) .rising { animation: rise 1.1s cubic-bezier(.2, .8, .2, 1) }

@keyframes rise { from { scale: 1 .03 } }
@keyframes ripple { to { stroke-dashoffset: -120 } }
