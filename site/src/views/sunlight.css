.shaft { opacity: calc(1 - .55 * var(--starlight, 0)); transition: opacity 5s }
.mote { fill: #fffdf0; opacity: 0; animation: drift-up 5.6s linear infinite }
.burst { opacity: 0; animation: burst 1s ease-out }

@keyframes drift-up {
  25% { opacity: .95 }
  to { translate: 0 -300px }
}

@keyframes burst {
  from { opacity: 1; scale: .4 }
  to { scale: 1.8 }
}
