.toolbar { position: absolute; top: 1rem; right: 1rem; display: flex; gap: .4rem }

button {
  display: grid;
  place-items: center;
  width: 2.5rem;
  height: 2.5rem;
  border-radius: 50%;
  background: color-mix(in srgb, var(--paper) 72%, transparent);
  color: var(--ink);
}

button:enabled:hover { background: #fff }
button:disabled { opacity: .45 }

/* In a narrow window the trail takes the whole top row. */
@media (width < 1020px) {
  .toolbar { top: 4.1rem; right: .5rem }
  button { width: 2.25rem; height: 2.25rem }
}
