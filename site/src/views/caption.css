.caption { position: absolute; inset: max(4.2rem, 13%) 1rem auto; text-align: center; pointer-events: none }
hgroup { animation: appear .9s both }
h1 { color: var(--sky-text); font: italic 500 clamp(1.5rem, min(8vw, 6.5vh), 4rem)/1.1 var(--font-heading); letter-spacing: -.01em }
p { margin-top: .35rem; color: var(--sky-text); font-size: clamp(.9rem, 2.2vh, 1.25rem); text-wrap: balance }
.outcome { display: grid; color: var(--sky-text); font-size: clamp(.8rem, 2.2vh, 1.25rem); line-height: 1.3; text-wrap: balance; animation: appear .9s both }
strong { color: var(--gold) }
.news { display: inline-block; margin-top: .3rem; padding: 0 .8em; border-radius: 1em; background: var(--ink); font-size: clamp(.8rem, 2.2vh, 1.25rem); animation: appear .9s both }

@media (width < 1020px) and (orientation: portrait) {
  .caption { top: 7rem }
}

/* In a short window, the ghosts walk where these words would be. */
@media (height < 560px) {
  :global(.dusk) p { display: none }
}

/* Where the sky is too low for the outcome, it goes beside the gift. */
@media (orientation: landscape) {
  .outcome { position: fixed; bottom: 29%; left: calc(50% + 24vh); margin-right: .5rem; padding: .4em .8em; border-radius: .9em; background: #22245acc }
}

/* Here the news would hide the log's face, so it goes beside it. */
@media (orientation: landscape) and (height < 560px) {
  .news { position: fixed; top: 42%; left: calc(50% + 14vh); margin-right: .5rem }
}
