.choice { position: relative; padding: 0 .75rem 1.25rem; animation: appear .6s both }
.cards { display: flex; justify-content: center; gap: .75rem; transition: opacity .2s }

.offer {
  position: relative;
  display: flex;
  flex: 0 1 12.5rem;
  flex-direction: column;
  align-items: center;
  gap: .15rem;
  padding: .75rem .6rem .85rem;
  border-radius: 1.1rem;
  background: var(--paper);
  box-shadow: 0 4px 0 #4d382b30;
  color: var(--ink);
  text-align: center;
  white-space: normal;
  transition: translate .15s, box-shadow .15s;
}

.eyed { translate: 0 -6px; outline: 3px solid #c97d14; outline-offset: 0; box-shadow: 0 8px 28px #ffbe3b }
.picture { width: 100%; height: 5rem }
strong { font: 600 1.1rem/1.25 var(--font-heading) }
.promise { display: block; font-size: .78rem; color: #6b574a }
.knack { display: block; font-size: .78rem; font-weight: 600; color: #17694f }
.way { display: inline-block; margin-top: .35rem; padding: .05rem .55rem; border-radius: 1rem; font-size: .75rem }
.dunes { background: #f7e2b0 }
.rocks { background: #dcdee8 }
.pools { background: #c3ebe8 }
mark { position: absolute; top: -.7rem; padding: .05rem .6rem; border-radius: 1rem; background: var(--ink); color: var(--paper); font-size: .72rem; white-space: nowrap }

@media (width < 700px) or (height < 620px) {
  .choice { padding: 0 .4rem .6rem }
  .cards { gap: .35rem }
  .offer { min-width: 0; padding: .5rem .2rem }
  .picture { height: 3.5rem }
  .promise { display: none }
  strong { font-size: .85rem }
  .knack { font-size: .68rem; line-height: 1.1 }
  .way { padding: .1rem .3rem; border-radius: .5rem; font-size: .68rem; line-height: 1.2 }
}

@media (height < 480px) {
  .picture { display: none }
}
