.other-log { --wood: var(--other-wood) }
.ghost { --wood: #b9c8f5; --far-wood: #98a6e0; --heartwood: #dde7ff; --bark: #fff; --leaf: #c9f5ec; --eye: #3c3a78 }
.tossed { animation: toss .8s ease-in-out backwards }

/* It has to fit below the sand, which leaves it about a quarter of the window. */
.ending {
  position: relative;
  width: min(58rem, 100% - 1rem);
  margin: 0 auto .75rem;
  padding: .6rem .75rem;
  border-radius: 1.2rem;
  background: color-mix(in srgb, var(--paper) 90%, transparent);
  font-size: .75rem;
  line-height: 1.35;
  text-align: center;
  animation: appear 1.2s both;
}

ol { display: flex; flex-wrap: wrap; justify-content: center; margin: 0; padding: 0; list-style: none }
li { display: flex; flex-direction: column; width: calc(100% / 7); margin: 0 }
.picture { height: min(3.6rem, 25vh - 8.3rem) }
strong { font: 600 .95rem/1.25 var(--font-heading) }
.place, .tumbles { color: #6b574a }
.brought { font-size: 1.1em }
p { margin-top: .4rem; font-size: .85rem }

@keyframes toss {
  from { translate: -140px -90px; opacity: 0 }
  40% { translate: -75px -120px; opacity: 1 }
}

@media (width < 700px) or (height < 660px) {
  .ending { margin-bottom: .3rem; padding: .25rem .3rem; border-radius: .9rem; font-size: .7rem; line-height: 1.2 }
  li { flex: auto; width: auto }
  .picture { height: 2.4rem }
  .place { display: none }
  strong { font-size: .75rem }
  p { margin-top: .15rem; font-size: .75rem }
}

/* The four stretches that have glass share the second row. */
@media (width < 460px) {
  li { width: 25% }
  li:nth-child(-n + 3) { width: 33% }
  .picture { height: min(2.4rem, 15vh - 3.8rem) }
}

@media (height < 480px) {
  .picture { display: none }
}
