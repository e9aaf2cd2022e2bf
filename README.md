# Driftwood Learns to Walk

Two logs wash ashore, a whole beach apart. You roll one toward the other, across dunes, rocks and tide pools. Each of six checkpoints is a patch of sunlight that wakes a part of its body, which then paddles with the same two keys, until tumbling has turned into walking. On the way it gathers sea glass, as a gift for the other log. A journey takes about three minutes, and can end in any of 19 bodies.

The game is a web page of HTML and SVG, written in Stet.

## Starting it

You need Stet, and Node 22.15 or later. Run this in the project's folder, and open http://127.0.0.1:8080.

    stet run --watch

Then try the first checkpoint:

1. Hold **→** until the log reaches the sunlight. The cards offer an arm, a leg and a neck.
2. Press **→** once more, and the log tries on the leg.
3. Press **Enter** to wake it. The sky says "Hopping now, with the same two keys. Hold → to go on."
4. Click the first checkpoint on the trail along the top. You're back at the cards, and the leg's is marked "Your choice".

## Playing

- To move, hold **←** or **→**, **A** or **D**, or a button in a bottom corner. If you're stuck, back up and take a run.
- To choose a part, click its card, or use the same two keys and **Enter**. Pointing at a card tries its part on. An arm or a hand leads on to rocks, a leg or a foot to dunes, and the neck or the head to tide pools.
- To grow another way, click any checkpoint that you've reached on the trail.
- To pick up sea glass, touch it or pass over it. To keep it, let go for a moment when the body is about to fall.
- **R** retries a stretch, **N** starts over, **M** mutes the sound, and **B** opens the shelf of the bodies that you've finished with.

## The rules that must always hold

These are proved, except where a line says otherwise. The proofs don't rule out a crash. What the page draws, and that each key, click and frame runs the right rule, are only tested.

### The journey

- **Each checkpoint wakes exactly one part.** It's the one that was chosen, and nothing wakes between checkpoints (journey.stet).
- **A hand or a foot never wakes before its limb,** nor the head before the neck (body.stet).
- **There's always a choice** of at least two parts. A checkpoint offers whatever can still wake, and refuses none of those (body.stet, journey.stet).
- **The creature that you move has the journey's body,** and is moved and posed with just its parts. Only while you choose does it try on one more, which is the one that you're looking at (play.stet, creature.stet, pose.stet).
- **No checkpoint is skipped.** The log arrives when it's at the end of its stretch, and only then. That reaches just the one checkpoint, and all those behind the log are reached (journey.stet, play.stet).
- **Every stretch is tested for the body that will cross it.** This rule is checked on every call. Two unseen scouts, one that hurries and one that dawdles, play the stretch with that body and your two keys. The terrain is lowered until both get across, and if they never did, the game would stop with an error. It's proved that no stretch skips this trial, and so that some run of keys crosses it within 32 seconds (stretch.stet, scout.stet, play.stet). That run may change keys 120 times a second, so crossing at a person's pace is only tested.
- **The ending has one ghost for every body** of the journey, from the bare log to the last, each with that body's limbs. There are none before the end (play.stet, procession.stet). That they can all be seen is only tested.

### Going back

- **Going back to a checkpoint restores that choice.** The log has the body that it first arrived with, and tries on the part that was chosen. Choosing the same gives the same body and stretch, and keeps the later checkpoints. Choosing differently leaves them unreached and forgets their bests, without asking first (journey.stet, play.stet).
- **Each later checkpoint keeps a reminder of the part that last woke there,** until a part wakes there again, whatever you choose before it. One where nothing has woken has none, and starting over clears them all. When its choice opens, the log tries on the remembered part, if that can wake (journey.stet, play.stet).
- **A reminder never wakes a part, reaches a checkpoint or earns glass by itself,** even in a damaged save (journey.stet, play.stet, saved.stet).

### Sea glass and the shelf

- **No piece is made, lost or counted twice.** Each of the last four stretches always has three pieces, which are lying, falling or carried, and the others have none. Setting off, retrying and reloading each start with all three lying in their first places (glass.stet, play.stet). That a spilled piece can be fetched is only tested.
- **Only a tumble spills glass.** It spills all but one piece in each hand, and a falling piece isn't picked up before it has landed (attempt.stet, glass.stet). What counts as a tumble, and when a piece is picked up, are only tested.
- **Every body can bring all three pieces across.** This is only tested, on every stretch with glass, by players who change keys every 0.2 to 0.4 seconds. On each, one way of playing succeeds within a minute for at least four of those five speeds.
- **A crossing earns what the log carries as it arrives, and each stretch keeps its best,** which has the most glass, and then the fewest tumbles. Crossing again changes no other stretch's best and never lowers the total, which is never over 12 (journey.stet, play.stet). That the total is the sum of those bests, each counted once, is only tested.
- **The shelf has the highest total that each body's journey has had while the other log was reached.** Such a journey counts for its finished body with its whole total, wherever the log is, and no other journey counts. Recording a total keeps the higher one, and touches no other body (shelf.stet). That it's recorded at once is only tested, after every event in the page's tests (autosave.stet).
- **Nothing that a player does takes a body off the shelf or lowers its best.** That's proved of every change to the shelf (shelf.stet). That it's saved, and outlasts Start over, is only tested.

### The page

- **A journey comes back just as it was saved,** reminders included, though a stretch that was under way starts again (saved.stet). Saving at each checkpoint, and keeping the save in the browser, are only tested.
- **Start over only runs after you've said yes** to a question (app.stet). That nothing else throws a journey away is only tested.
- **Enter at an open choice wakes the highlighted part,** whatever was last clicked or tapped, unless a dialog is open or you've moved to another button by the keyboard. This is only tested.
- **A note is only played once the speaker has said that it's running,** so that notes don't pile up while the browser holds the sound back (sound.stet).

## The other rules

These are only tested.

### Bodies and the beach

- There are ten parts: two each of arms, hands, legs and feet, a neck and a head. Each of the 83 bodies goes the way that it's pushed, and every limb paddles with either key.
- Any part adds balance. On level sand, waking one never adds tumbles, and every grown body walks.
- A part also pushes on whatever it touches, so on level sand one that doesn't reach the ground, such as a walker's arm, adds only balance. But dropped on sand and into water, every body that has just woken a part tumbles differently in at least one fall from a twin that has its stance and balance and not the part. On the smallest body that can have it, each kind of part swims farther, a hand or a foot climbs farther, a neck vaults, and a head breaks a fall.
- All 181 stretches that the choices lead to pass the scouts' trial, and keep their dunes, rocks and pools at half their height or more. A player who copies a scout's keys ends just where it did.
- A player who holds → and heeds the "Stuck?" hint crosses any stretch within a minute, at 10, 60 and 144 frames a second. Resting partway, or pressing keys at random, doesn't strand the log.
- A body of three to five parts has a gauge, which says "Let go!" 0.7 seconds before it loses its balance. If you do, it goes on saying so until the body is steady. On level sand, letting go within half a second keeps it up. While a gauge shows, "Stuck?" adds that holding on through a tumble can get the log up.

### Reminders

- A remembered part's card is marked "Last time", and the sky names the part as that card does, so what was a second arm may now be "an arm". Nothing wakes until you press Enter or click.
- On the trail, a checkpoint with a reminder faintly shows the body that following the reminders that far would give, and its label names the part. It stays faint, even once it's reached, until a part wakes there.
- A reminder whose part can't wake, because its limb is missing or it's already awake, is hidden until another choice makes room for it. Its checkpoint shows a sun, no card is marked, and the faint bodies after it go without that part.

### The gift

- The pieces lie near a stretch's start, halfway, and near its end. They're never needed to go on, and change neither the terrain nor how a body moves. The journey's total is given to the other log.
- Spilled pieces land just to the log's left, and the picture looks back at them, even on the narrowest phone. Where the log couldn't climb back to one, it bounces on after the log, or lands at its heel if it has stopped.
- Only holding → never brings all three across the fourth stretch, so it never earns 12.
- A body or a best is called new just on the visit that shelved it. At a checkpoint the sky says "A new best for your shelf!", and the ending then doesn't repeat it.
- Pointing at, focusing or tapping any place on the shelf names its parts, whether or not that body has been found.

### Saves

- All of a browser's tabs share one journey, with its reminders, and one shelf. Each goes to wherever another has saved, even if it slept through that save. If two save within a few milliseconds, the later wins.
- An older save opens where it was, with no glass or reminders if it's from before those. If it was finished before there was glass, its body is on the shelf with 0.
- If a save fails, a notice says so until it's dismissed, and covers no card or button. That's tried on twelve screens, from 320 by 568 and 480 by 320 up to a laptop's.

### Presses that weren't meant

- For a second after the log arrives, the cards and the ending's "start over" ignore clicks and taps, which may be meant for the buttons that were there. If a card is marked, the moving keys don't move the choice in that second either, unless you've gone there by the trail. Enter works at once.
- A mouse that's already on a card when the log arrives, on foot or by the trail, tries nothing on until it has left that card. A click there still wakes that card's part.

## Limits

- Stet's pages are experimental, and this one has only been tried in Chromium.
- A browser that's killed can undo its last minute of saves, and a damaged shelf opens empty.
- The letter keys suit a QWERTY keyboard. The arrows and the buttons work with any.
- A dark high-contrast theme hides the cards' marks and the shelf's silhouettes.
- On a touch screen the first hold is silent, since a browser allows no sound until a finger has lifted.
- Nobody has listened to the sound. Muting and the chime's notes are tested with a fake speaker, and the real one only for errors.
- Three bodies seldom get up a climb by letting go at every warning: a leg and a neck with a foot or a head on Windrow, and an arm, a neck and a head on the Knuckles. They bring all three pieces by tumbling up it and going back for what spills.

## The code

`stet test` runs the tests, in about a quarter of an hour, and `stet prove` proves the claims. Each test run tries some 7,000 runs of keys, from all along every stretch. That's still a sample, so after changing the physics or the routes, also run `stet test site/src/stretch.tests --for 90s`.

The code is in site/src.

- The rules are plain functions. Start at journey.stet and play.stet for the journey, at glass.stet and shelf.stet for the gift, or at gait.stet and creature.stet for the movement.
- game.stet holds the game's state and makes its moves. camera.stet, dialogs.stet and sound.stet each hold their own, autosave.stet keeps the journey and follows other tabs, and finds.stet keeps the shelf.
- controls.stet knows which keys are held, arrival.stet times the second after arriving, and choosing.stet says what may move or wake a choice.
- app.stet and views/ draw the page, and speaker.stet plays its notes.
- The helpers that the page's tests share are in player.tests. choosing.stet reads where the mouse is, so a test that clicks at a fresh choice runs in Chromium.

The page uses Stet's look, icons, dialog, tooltips, floating panel, notices, shortcuts and list keys. The two moving keys don't go through widgets/shortcuts, which hears presses but not holds. The shelf is a list of pictures with nothing to sort, so it isn't a table. Its names are in a floating panel, since a tap shows neither a tooltip nor a hover card. Hints are written in the sky and not as toasts, since each should last just as long as its cause.
