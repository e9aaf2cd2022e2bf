@import "stet/look";

@palette { color: #b4661a; gray: warm }

:root {
  --font-heading: "Iowan Old Style", Palatino, "Palatino Linotype", Georgia, serif;
  --ink: #3b2a22;
  --paper: #fffaf0;
  --gold: #ffd45e;

  --sand: #f3dcb0;
  --sky-text: var(--ink);
  --sea: #5fa9b8;

  --wood: #bb9c7c;
  --far-wood: #96795e;
  --heartwood: #ead3ac;
  --bark: #4d382b;
  --leaf: #8fbf6a;
  --eye: #2c1f18;
}

main { position: fixed; inset: 0; overflow: clip; color: var(--ink); outline: none; user-select: none; -webkit-user-select: none }

@keyframes appear { from { opacity: 0; translate: 0 .6rem } }

@media (prefers-reduced-motion: reduce) {
  * { animation: none !important }
}
