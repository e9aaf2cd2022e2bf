:global(dialog.shelf) { width: min(46rem, 100vw - 1rem); max-width: none; padding: 1rem; background: var(--paper); color: var(--ink) }

header { display: flex; align-items: start; justify-content: space-between }
h2 { color: var(--ink); font: italic 500 1.6rem/1.1 var(--font-heading) }

ul { display: grid; grid-template-columns: repeat(auto-fill, minmax(min(5.5rem, 19vw), 1fr)); margin: .5rem 0 0; padding: 0; list-style: none }
li { display: grid; grid-template-rows: min(5.5rem, 18vw) 1.6rem; position: relative; margin: 0 }
.picture { border-bottom: 4px solid var(--wood) }
.silhouette :global(svg) { filter: brightness(0); opacity: .22 }
.best { display: flex; align-items: center; gap: .1rem; place-self: center; font-size: .75rem; white-space: nowrap }
.perfect .best { padding: 0 .2rem; border-radius: .4rem; background: var(--gold) }

/* The name lies over the next row, which still has to hear the pointer. */
.named { border-radius: .5rem; background: #4d382b14 }
:global(#shelf-name) { padding: .25rem .6rem; border: 0; background: var(--ink); color: var(--paper); pointer-events: none }
.name { display: block; font-size: .85rem; text-align: center; text-wrap: balance }
