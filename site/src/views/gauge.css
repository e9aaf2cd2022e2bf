.plate { fill: var(--paper); opacity: .72 }
.groove { fill: #4d382b26 }
.strain { fill: #c97d14 }
.notch { stroke: var(--ink); stroke-width: 2 }
text { fill: var(--ink); font-size: 20px; text-anchor: middle }

.warned .plate { fill: #a32a1c; opacity: 1 }
.warned .groove { fill: #ffffff40 }
.warned .strain, .sign { fill: var(--gold) }
.warned text { fill: #fff; font-size: 22px; font-weight: 700 }
.bang { stroke: var(--ink); stroke-width: 2.6; stroke-linecap: round }
