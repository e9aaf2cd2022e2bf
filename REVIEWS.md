# Reviews

## 2027-01-08, at d34b0b3

**No bug was found.** Except where it says otherwise, this was tried on the built page, in Chromium.

- All 181 stretches were opened from a save and crossed, by holding → and heeding "Stuck?". The slowest took 31 seconds of play, and each opened in under a second.
- Some 200 random moves were spread over two tabs: waking, going back, crossing, reloading and starting over. After each, both tabs' trail, cards, marks, body, total and ghosts matched a separate model of the rules. So did the shelf at the end.
- Tabs that were frozen, came back by the Back button, or chose different parts at the same moment ended up on one journey. Damaged journeys opened as far as they made sense, and a full storage showed a notice.
- Enter woke the remembered part after Mute was clicked on the way, and after the log coasted in behind the Start over question. The arrow keys didn't move the choice from behind a dialog.
- At 320 by 568 and 568 by 320, tapping each of the shelf's 19 places showed its whole name. Five cards, the ending and the longer "Stuck?" hint all fit.
- Outside the browser, after each of 3,069 runs of random keys on the stretches with glass, no piece behind the log was out of its reach. Every player who let go at each warning and hadn't crossed in 70 seconds had been shown "Stuck?".

Other browsers, a real touch screen and the sound weren't tried.

### For the owner to decide

1. **A reminder that can't wake is the usual case.** Of the 19,340 ways to change one of the first five choices of a finished journey, 12,588 (65%) leave at least one. README.md's question gives a missing limb as the cause, but it also happens when the part is already awake. Finish with leg, leg, foot, foot, neck, head, and wake a neck at checkpoint 1. Checkpoints 4 and 5 show suns, and checkpoint 6 faintly shows a body of four parts, where any real one has six. Nothing tells the player why.
2. **A better total can be lost before it's shelved.** Finish with 9, go back, and improve a stretch until the page says "Total 11 of 12". Now wake a different part without first visiting the other log. The shelf still says 9, and the 11 has to be earned again. README.md says so, but the page doesn't, and reminders invite just this move.
3. **One press too many moves the choice.** The cards ignore stray taps for a second after the log arrives, but not stray keys, and the gauge teaches players to let go and press again. Finish as above, go to checkpoint 3, wake the foot again, and press → once more just after arriving. The log now tries on a neck, so Enter wakes that and forgets the later bests. The highlighted card does show it.
4. **A shelf that can't be read opens empty, without a word.** With its saved text cut short by hand, it says "0 of 19 found". The next find replaces it, and the old text is kept under `shelf.unread`, which the page never offers. No way was found to damage it by playing.
5. **Enter stays with the last button that was clicked.** At an open choice, click that same checkpoint on the trail, or Mute, or open the shelf by its button and close it. The card is still highlighted, but Enter presses that button again, until an arrow key or a click moves the focus.

## 2027-01-08, at 5852a39

**No bug was found.** This looked where the review above didn't. Except where it says otherwise, it was tried on the release build, in Chromium. The five items above still stand, since no code has changed.

- **Upgrades.** Journeys were played to the end on the builds from before glass (0f6e790) and before reminders (7c95a6f), and then opened on this one. Choices, glass and shelf were kept. An old tab that was left open couldn't save over the reminders, and said that it hadn't saved.
- **Storage.** With site data blocked, a whole journey and a second body could be played and shelved for that visit. A new body and a new best that a full storage refused were both saved once there was room. The journey and the shelf outlasted quitting the browser.
- **Sound,** measured at the real speaker's output. The first press chimed, nothing clipped, and Mute stopped the knocks until it was turned off. A chime that has begun plays out.
- **Input.** Two fingers on the paddles, sliding off one, turning the phone in mid-hold, lifting over a card, and double taps on the dialogs' buttons lost nothing and left no key held. Holding Enter counted once. The keys still worked after the focused button was disabled. Tab showed all 19 names on the shelf.
- **Screens.** Dark mode, reduced motion, and windows from 568 by 320 to 5120 by 1440 were all usable. Fifteen minutes of the ending, run fast, gave no error and used little more memory.
- **Outside the browser,** the tests of stretches, scouts and glass also pass as JavaScript, which is what a player runs. A player who lets go at once at each warning never tumbled on any of the 166 stretches with glass. They crossed all but the three that README.md names.

Other browsers, a real touch screen and a screen reader weren't tried, and still nobody has listened to the sound.

### For the owner to decide

1. **A dark high-contrast theme hides the marks and the silhouettes.** With forced colors and a dark scheme emulated, "Last time" and "Your choice" are black bars with no words to read, and every body that isn't found is invisible, so a new shelf looks bare. The sky still names the part. A light high-contrast theme is fine. Nothing promises this mode, so it isn't counted as a bug.
2. **A nudge of the mouse moves the choice off "Last time".** Finish with leg, leg, foot, foot, neck, head. At 1280 by 720, go to checkpoint 4, click the right side of "Wake an arm", and cross by the keys. The pointer now rests on "Wake a hand". Move it one pixel, and the log tries on the hand, even after the pointer has left the cards. Enter then wakes the hand, and the neck's reminder is gone. The highlighted card does show it.
3. **A crash can undo a save, without a word.** The browser was killed two seconds after a different part woke, and opened with the journey from before that choice. `stet doc storage.slot` says that up to a minute of saves can go this way, and the shelf is kept in the same way. README.md doesn't mention it.
4. **On an upright phone, the notice of a failed save covers both paddles,** and the cards' words. Block site data, and reach checkpoint 1 at 320 by 568 or 390 by 800. It stays until Dismiss is tapped, and then later saves fail with no notice.
5. **The letter keys depend on the keyboard's layout.** A and D go by their places, so on a French keyboard the key marked A does nothing, and Q goes left. The shortcuts go by their letters, so on a Russian layout the M key doesn't mute. The arrows and the buttons aren't affected.
