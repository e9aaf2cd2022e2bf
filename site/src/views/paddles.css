.paddle {
  position: absolute;
  bottom: 1.25rem;
  display: grid;
  place-items: center;
  width: 4.75rem;
  height: 4.75rem;
  border-radius: 1.4rem;
  background: var(--paper);
  box-shadow: 0 5px 0 #4d382b40;
  color: var(--ink);
  font-size: 1.8rem;
  touch-action: none;
  transition: translate .08s, box-shadow .08s, background .08s;
}

.left { left: 1.25rem }
.right { right: 1.25rem }
.held { translate: 0 4px; box-shadow: 0 1px 0 #4d382b40; background: var(--gold) }
