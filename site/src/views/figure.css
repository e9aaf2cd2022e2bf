/* Whatever is around a figure can recolor it, by setting these variables. style.css has the usual ones. */
.figure { stroke-linecap: round; stroke-linejoin: round }
.portrait { display: block; width: 100%; height: 100% }

.wood, .cut { fill: var(--wood); stroke: var(--bark); stroke-width: 2.2 }
.cut { fill: var(--heartwood) }
.shade { fill: var(--bark); opacity: .16 }
.bleach { fill: none; stroke: #fff; stroke-width: 3; opacity: .35 }
.grain { fill: none; stroke: var(--bark); stroke-width: 1.2; opacity: .55 }
.leaf { fill: var(--leaf); stroke: var(--bark); stroke-width: 1.3 }

.limb { --girth: 7px }
.leg, .neck { --girth: 9px }
.hand { --girth: 3.6px }
.bark { fill: none; stroke: var(--bark); stroke-width: calc(var(--girth) + 4px) }
.core { fill: none; stroke: var(--wood); stroke-width: var(--girth) }
.far { --wood: var(--far-wood) }
.new { --wood: #ffd45e; --bark: #a8620c }

.eyes { fill: var(--eye); animation: blink 4.3s infinite }
.glint { fill: #fff }
.lids, .smile { fill: none; stroke: var(--eye); stroke-width: 1.6 }
.cheek { fill: #ef8f78; opacity: .55 }

@keyframes blink {
  0%, 95%, 100% { scale: 1 1 }
  97.5% { scale: 1 .1 }
}
