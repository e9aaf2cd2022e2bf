@import "stet/look";

@palette { color: #b4661a; gray: warm }

:root {
  --font-heading: "Iowan Old Style", Palatino, "Palatino Linotype", Georgia, serif;
  --ink: #3b2a22;
  --paper: #fffaf0;
  --gold: #ffd45e;
  --sky-text: var(--ink);

  --wood: #bb9c7c;
  --other-wood: #cf8f72;
  --far-wood: #96795e;
  --heartwood: #ead3ac;
  --bark: #4d382b;
  --leaf: #8fbf6a;
  --eye: #2c1f18;

  /* The paddles are laid out by these, and the notice keeps clear of them. */
  --paddle-size: 4.75rem;
  --paddle-inset: 1.25rem;
}

main {
  position: fixed;
  inset: 0;
  overflow: clip;
  background: linear-gradient(var(--sky), var(--haze) 48%);
  color: var(--ink);
  outline: none;
  user-select: none;
  -webkit-user-select: none;
  transition: --sky 3s, --haze 3s, --sea 3s, --sand 3s;

  /* The cards or the ending stand at the foot of the window, and a notice stands on top of them. */
  display: flex;
  flex-direction: column;
  justify-content: flex-end;
}

/* The journey takes a day, and each stretch has its hour. These are registered so that they can fade. */
@property --sky { syntax: "<color>"; inherits: true; initial-value: #b3bfe0 }
@property --haze { syntax: "<color>"; inherits: true; initial-value: #ffdcc0 }
@property --sea { syntax: "<color>"; inherits: true; initial-value: #6f9fb8 }
@property --sand { syntax: "<color>"; inherits: true; initial-value: #f3d7b6 }

.hour-0 { --sun-height: -14px }
.hour-1 { --sky: #9fc6e6; --haze: #fdebcf; --sea: #5ba5bb; --sand: #f5dcb2; --sun-height: -80px }
.hour-2 { --sky: #86c4ea; --haze: #e9f5ea; --sea: #43a3bb; --sand: #f7e0ae; --sun-height: -150px }
.hour-3 { --sky: #76bfec; --haze: #dcf3f5; --sea: #2f9fbc; --sand: #f9e4b0; --sun-height: -195px }
.hour-4 { --sky: #8abde0; --haze: #f8efcf; --sea: #3e9ab0; --sand: #f6dba4; --sun-height: -150px }
.hour-5 { --sky: #a9b6d8; --haze: #ffdda0; --sea: #528fa8; --sand: #f4cf98; --sun-height: -85px }
.hour-6 { --sky: #bd9fca; --haze: #ffbd87; --sea: #667fa8; --sand: #eebf96; --sun-height: -26px }
.dusk { --sky: #22245a; --haze: #b56a8c; --sea: #3a4380; --sand: #c79d94; --sun-height: 14px; --starlight: .9; --sky-text: var(--paper) }

.notice {
  position: relative;
  align-self: center;
  max-width: calc(100% - 1rem);
  margin: 0 .5rem .4rem;
  padding: .3rem .7rem;
  border-radius: .8rem;
  background: var(--ink);
  color: var(--paper);
  font-size: .8rem;
  line-height: 1.25;
}

.notice > * { display: flex; align-items: center; gap: .7rem; margin: 0 }

/* A card's mark sticks out above it, as views/choice.css has it. */
.notice:has(~ .choice) { margin-bottom: 1.25rem }

/* Where it doesn't fit between the paddles, it goes above them. */
.notice:has(~ .paddle) {
  --clearance: calc(var(--paddle-inset) + var(--paddle-size) + .5rem);
  max-width: calc(100% - 2 * var(--clearance));
}

@media (width < 460px) {
  .notice:has(~ .paddle) { max-width: calc(100% - 1rem); margin-bottom: var(--clearance) }
}

/* In a short window, the log is just above the cards. */
@media (height < 480px) {
  .notice:not(:has(~ .paddle)) { align-self: start; max-width: 42% }
}

.untouchable { opacity: .6; pointer-events: none }

@keyframes appear { from { opacity: 0; translate: 0 .6rem } }

@media (prefers-reduced-motion: reduce) {
  * { animation: none !important }
}
