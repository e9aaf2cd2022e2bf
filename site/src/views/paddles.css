.paddle {
  position: absolute;
  bottom: var(--paddle-inset);
  display: grid;
  place-items: center;
  width: var(--paddle-size);
  height: var(--paddle-size);
  border-radius: 1.4rem;
  background: var(--paper);
  box-shadow: 0 5px 0 #4d382b40;
  color: var(--ink);
  font-size: 1.8rem;
  touch-action: none;
  transition: translate .08s, box-shadow .08s, background .08s;
}

.left { left: var(--paddle-inset) }
.right { right: var(--paddle-inset) }
.held { translate: 0 4px; box-shadow: 0 1px 0 #4d382b40; background: var(--gold) }
