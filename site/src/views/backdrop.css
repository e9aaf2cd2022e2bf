.stars { stroke: #fff; stroke-width: 2.4; stroke-linecap: round; opacity: var(--starlight, 0); transition: opacity 5s }
.sun { fill: #fff6d2; translate: 0 var(--sun-height); transition: translate 4s }
.cloud { fill: color-mix(in oklab, var(--haze), white 55%); opacity: calc(.7 - .55 * var(--starlight, 0)); transition: opacity 5s }
.gulls { fill: none; stroke: color-mix(in oklab, var(--sky), #222 50%); stroke-width: 1.6; stroke-linecap: round }

.far-land { fill: color-mix(in oklab, var(--haze), var(--sea) 35%) }
.land { fill: color-mix(in oklab, var(--haze), #3e5f70 55%) }
.lighthouse { fill: #fff8ec }

.sea { fill: var(--sea) }
.glitter { stroke: var(--haze); stroke-width: 1.6; stroke-linecap: round; opacity: .5 }
.shallows { fill: color-mix(in oklab, var(--sea), #d6fff0 32%); animation: lap 3.4s -.5s ease-in-out infinite alternate }
.foam, .surf { fill: color-mix(in oklab, var(--haze), white 75%) }
.foam { animation: lap 3.4s ease-in-out infinite alternate }
.wet-sand { fill: color-mix(in oklab, var(--sand), color-mix(in oklab, var(--sea), #8a6a55) 24%) }

.spit { transition: scale 2s }
.bank { fill: var(--sand) }
.far-log { --wood: var(--other-wood); animation: strand 3.5s ease-out }

@keyframes lap { to { translate: 0 -6px } }

@keyframes strand {
  from { translate: -150px -8px; opacity: 0 }
  30% { translate: -100px 6px; opacity: 1 }
  65% { translate: -40px -5px }
}
