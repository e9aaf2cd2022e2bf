.puff { --flight: -28px }
.of-sand { fill: color-mix(in oklab, var(--sand), white 55%) }
.of-rock { fill: #d9dbe4; --flight: -16px }
.of-water { fill: #f2ffff; --flight: -48px }

circle { opacity: 0; animation: fly .6s ease-out }

@keyframes fly {
  0%, 50% { opacity: 1 }
  to { translate: 0 var(--flight) }
}
