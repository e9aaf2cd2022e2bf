.caption { position: absolute; inset: max(4.2rem, 13%) 1rem auto; text-align: center; pointer-events: none }
hgroup { animation: appear .9s both }
h1 { color: var(--sky-text); font: italic 500 clamp(1.5rem, min(8vw, 6.5vh), 4rem)/1.1 var(--font-heading); letter-spacing: -.01em }
p { margin-top: .35rem; color: var(--sky-text); font-size: clamp(.9rem, 2.2vh, 1.25rem); text-wrap: balance }

@media (width < 1020px) and (orientation: portrait) {
  .caption { top: 7rem }
}

/* In a short window, the ghosts walk where these words would be. */
@media (height < 560px) {
  :global(.dusk) p { display: none }
}
