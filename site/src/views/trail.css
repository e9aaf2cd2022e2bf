nav {
  position: absolute;
  top: .75rem;
  left: 50%;
  translate: -50% 0;
  display: flex;
  align-items: center;
  width: min(38rem, 100% - 1rem);
  padding: .25rem .7rem;
  border-radius: 2rem;
  background: color-mix(in srgb, var(--paper) 72%, transparent);
}

.stop { display: flex; flex: none; align-items: center; justify-content: center; width: min(2.5rem, 9vw); height: min(2.5rem, 9vw); border-radius: 50%; color: #b4661a }
button:enabled:hover, [aria-current="step"] { background: #fff; box-shadow: 0 0 0 2px #e5a132 }
button:disabled, button:enabled .faint { opacity: .4 }
.faint { width: 100%; height: 100% }
button.other-log { --wood: var(--other-wood); opacity: 1; scale: -1 1 }

.track { position: relative; flex: 1; height: 3px; margin: 0 2px; border-radius: 2px; background: #4d382b26 }
.track span { display: block; height: 100%; border-radius: inherit; background: #c97d14 }
.earned { position: absolute; top: .3rem; left: 50%; width: max-content; translate: -50% 0; font-size: .75rem }

/* Here the stops almost touch, so the glass goes below them. */
@media (width < 600px) {
  nav:has(.earned) { padding-bottom: .55rem; border-radius: 1.2rem }
  .earned { top: min(1.1rem, 4.5vw); font-size: .6rem }
}
