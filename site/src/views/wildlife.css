path { stroke-linecap: round; stroke-linejoin: round }

.grass, .anemone { fill: none; animation: sway 2.6s ease-in-out infinite alternate }
.grass { stroke: #6f9058; stroke-width: 2.4 }
.anemone { stroke: #ec7fa0; stroke-width: 3.2 }
.pebbles { stroke: #8a5a3a; stroke-width: 3.4; opacity: .2 }
.barnacle { fill: none; stroke: #e9e2d4; stroke-width: 1.5; opacity: .55 }
.starfish { fill: #ee7d4f; stroke: #ee7d4f; stroke-width: 2.5 }
.fish { fill: #fff4d6; animation: swim 7s ease-in-out infinite }
.shell-rib { fill: #fff1e6; stroke: #d39c85; stroke-width: 1.2 }

.crab { fill: #d9644a; animation: sidle 4s ease-in-out infinite alternate }
.crab path { fill: none; stroke: #d9644a; stroke-width: 1.8 }
.crab .crab-eyes { stroke: var(--eye); stroke-width: 3 }

@keyframes sway {
  from { transform: skewX(6deg) }
  to { transform: skewX(-9deg) }
}

@keyframes sidle {
  0%, 30% { translate: -16px 0 }
  70%, 100% { translate: 16px 0 }
}

@keyframes swim {
  0%, 100% { translate: -30px 0; scale: 1 1 }
  45% { translate: 24px 0; scale: 1 1 }
  50% { translate: 24px 0; scale: -1 1 }
  95% { translate: -30px 0; scale: -1 1 }
}
