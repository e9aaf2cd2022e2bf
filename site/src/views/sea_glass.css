.tint-0 { --tint: #5fdcae }
.tint-1 { --tint: #6ab4ff }
.tint-2 { --tint: #d3a2f5 }

.frosted { fill: var(--tint); stroke: color-mix(in oklab, var(--tint), #10243a 62%); stroke-width: 1.8 }
.gleam { fill: none; stroke: #fff; stroke-width: 2.2; stroke-linecap: round; opacity: .85 }

.pips { display: block; width: auto; height: 1em; margin: 0 auto }
.hollow { fill: none; stroke: var(--ink); stroke-width: 2; opacity: .4 }

.tally {
  position: absolute;
  top: 1rem;
  left: 1rem;
  display: grid;
  align-content: center;
  height: 2.5rem;
  padding: 0 .8rem;
  border-radius: 1.25rem;
  background: color-mix(in srgb, var(--paper) 72%, transparent);
  font-size: .9rem;
  line-height: 1.15;
  text-align: center;
}

p { margin: 0 }
.total { display: flex; align-items: center; gap: .3em; font-weight: 600 }

@media (width < 1020px) {
  .tally { top: 4.1rem; left: .5rem; height: 2.25rem; padding: 0 .5rem; font-size: .75rem }
}
