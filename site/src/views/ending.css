.other-log { --wood: var(--other-wood) }
.ghost { --wood: #b9c8f5; --far-wood: #98a6e0; --heartwood: #dde7ff; --bark: #fff; --leaf: #c9f5ec; --eye: #3c3a78 }

.ending {
  position: absolute;
  inset: auto 0 .75rem;
  width: min(58rem, 100% - 1rem);
  margin: 0 auto;
  padding: .6rem .75rem;
  border-radius: 1.2rem;
  background: color-mix(in srgb, var(--paper) 90%, transparent);
  font-size: .75rem;
  line-height: 1.35;
  text-align: center;
  animation: appear 1.2s both;
}

ol { display: flex; flex-wrap: wrap; justify-content: center; margin: 0; padding: 0; list-style: none }
li { display: flex; flex-direction: column; width: calc(100% / 7); margin: 0 }
.picture { height: 3.6rem }
strong { font: 600 .95rem/1.25 var(--font-heading) }
.place, .tumbles { color: #6b574a }
p { margin-top: .4rem; font-size: .85rem }

@media (width < 700px) or (height < 620px) {
  .picture { height: 2.4rem }
  .place { display: none }
  strong { font-size: .8rem }
}

@media (width < 560px) {
  li { width: 25% }
}

@media (height < 480px) {
  .picture { display: none }
}
