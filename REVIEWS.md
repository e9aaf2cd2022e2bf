# Reviews

## 2027-01-08, at d34b0b3

**No bug was found.** Except where it says otherwise, this was tried on the built page, in Chromium.

- All 181 stretches were opened from a save and crossed, by holding → and heeding "Stuck?". The slowest took 31 seconds of play, and each opened in under a second.
- Some 200 random moves were spread over two tabs: waking, going back, crossing, reloading and starting over. After each, both tabs' trail, cards, marks, body, total and ghosts matched a separate model of the rules. So did the shelf at the end.
- Tabs that were frozen, came back by the Back button, or chose different parts at the same moment ended up on one journey. Damaged journeys opened as far as they made sense, and a full storage showed a notice.
- Enter woke the remembered part after Mute was clicked on the way, and after the log coasted in behind the Start over question. The arrow keys didn't move the choice from behind a dialog.
- At 320 by 568 and 568 by 320, tapping each of the shelf's 19 places showed its whole name. Five cards, the ending and the longer "Stuck?" hint all fit.
- Outside the browser, after each of 3,069 runs of random keys on the stretches with glass, no piece behind the log was out of its reach. Every player who let go at each warning and hadn't crossed in 70 seconds had been shown "Stuck?".

Other browsers, a real touch screen and the sound weren't tried.

### For the owner to decide

1. **A reminder that can't wake is the usual case.** Of the 19,340 ways to change one of the first five choices of a finished journey, 12,588 (65%) leave at least one. README.md's question gives a missing limb as the cause, but it also happens when the part is already awake. Finish with leg, leg, foot, foot, neck, head, and wake a neck at checkpoint 1. Checkpoints 4 and 5 show suns, and checkpoint 6 faintly shows a body of four parts, where any real one has six. Nothing tells the player why.
2. **A better total can be lost before it's shelved.** Finish with 9, go back, and improve a stretch until the page says "Total 11 of 12". Now wake a different part without first visiting the other log. The shelf still says 9, and the 11 has to be earned again. README.md says so, but the page doesn't, and reminders invite just this move.
3. **One press too many moves the choice.** The cards ignore stray taps for a second after the log arrives, but not stray keys, and the gauge teaches players to let go and press again. Finish as above, go to checkpoint 3, wake the foot again, and press → once more just after arriving. The log now tries on a neck, so Enter wakes that and forgets the later bests. The highlighted card does show it.
4. **A shelf that can't be read opens empty, without a word.** With its saved text cut short by hand, it says "0 of 19 found". The next find replaces it, and the old text is kept under `shelf.unread`, which the page never offers. No way was found to damage it by playing.
5. **Enter stays with the last button that was clicked.** At an open choice, click that same checkpoint on the trail, or Mute, or open the shelf by its button and close it. The card is still highlighted, but Enter presses that button again, until an arrow key or a click moves the focus.
