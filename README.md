# Driftwood Learns to Walk

Two logs wash ashore, a whole beach apart. Roll one toward the other, across dunes, rocks and tide pools. Each of six patches of sunlight wakes one part, which then paddles with the same two keys, until tumbling has turned into walking. On the way it gathers sea glass, as a gift. A journey takes about three minutes, and can end in any of 19 bodies.

It's a web page of HTML and SVG, written in Stet. Stet's pages are experimental, and this one has only been tried in Chromium.

    stet run --watch    # serves it at http://127.0.0.1:8080, and needs Node 22.15 or later
    stet test
    stet prove

## Playing

- Hold **←** or **→**, **A** or **D**, or a button in a bottom corner. If you're stuck, back up and take a run. Letting go for a moment steadies a body that's about to fall. While a gauge shows, the "Stuck?" hint adds that holding on through a tumble can get the log up.
- In the sunlight, click a card, or use the same two keys and **Enter**. An arm or a hand leads on to rocks, a leg or a foot to dunes, and the neck or the head to tide pools.
- The cards ignore clicks and taps for a second after you arrive, since those may be meant for the buttons that were there. Where a card is marked "Your choice" or "Last time", the moving keys don't move the choice in that second either, unless you've gone there by the trail. Enter works at once.
- Pointing at a card tries its part on. But a mouse that's already on a card when the log arrives, on foot or by the trail, tries nothing on until it has left that card. A click there still wakes that card's part.
- Enter wakes the highlighted part whatever was last clicked or tapped, once no dialog is open. A button that you reach by Tab is still pressed with Enter.
- The trail along the top goes to any checkpoint that you've reached. Later ones are kept until you choose differently, and then their choices stay as reminders.
- **R** retries a stretch, **N** starts over, **B** opens the shelf, and **M** mutes the sound.

One rule must always hold. Enter at an open choice wakes the highlighted part, unless a dialog is open or you've moved to another button by the keyboard.

The browser saves the journey at each checkpoint. All its tabs play that one journey, so each goes to wherever another has saved. If a save fails, a notice says so until it's dismissed, and covers no card or button.

It has three known limits:

- A browser that's killed can undo its last minute of saves.
- The letter keys suit a QWERTY keyboard. The arrows and the buttons work with any.
- A dark high-contrast theme hides the cards' marks and the shelf's silhouettes.

## Reminders

- When a different part wakes at a checkpoint, the later ones become unreached and their bests are forgotten, but each remembers the part that last woke there. One where nothing has woken has no reminder.
- On arriving at one, that part's card is marked "Last time" and the log is trying it on, so Enter alone wakes it. The sky names the part as its card does, so what was a second arm may now be "an arm". Whichever part wakes becomes that checkpoint's choice, and the later reminders stay.
- On the trail, a checkpoint with a reminder faintly shows the body that following the reminders that far would give, and its label names the part. It can be clicked once it's reached, and stays faint until a part wakes there.
- A reminder whose part can't wake, because its limb is missing or it's already awake, is kept but not shown, as the owner decided. Its checkpoint has a sun, no card is marked, and the faint bodies after it go without that part. It shows again as soon as another choice makes room for it.
- Reminders are saved with the journey, and all tabs share them. Start over clears them, and an older save has none.

Two rules must always hold. A reminder never wakes a part, reaches a checkpoint or earns glass by itself. A journey comes back just as it was saved, reminders included.

## Sea glass

- Each of the last four stretches has three pieces: near its start, halfway, and near its end. The log picks one up by touching or passing over it. They're never needed to go on, and change neither the terrain nor how a body moves.
- A tumble spills what the log carries, except for one piece in each hand. Spilled pieces land just to its left, and can then be picked up again. The picture looks back at them. Where the log couldn't climb back to one, it bounces on after the log, or lands at its heel if it has stopped.
- A body of three to five parts has a gauge, which says "Let go!" 0.7 seconds before it loses its balance. If you do, it goes on saying so until the body is steady.
- A crossing earns what the log carries as it arrives. Each stretch keeps its best: the most glass, and then the fewest tumbles. The journey's total is their sum, and is given to the other log.
- Setting off, retrying and reloading each start with nothing carried, and all three pieces in their first places.
- The shelf has each grown body that has reached the other log, with its best total. While the other log is still reached, the journey's total counts for its finished body at once, wherever the log is. A journey that hasn't reached the other log shelves nothing. All tabs share the shelf, and it outlasts Start over.
- A body or a best is called new just on the visit that shelved it. At a checkpoint the sky says "A new best for your shelf!", and the ending then doesn't repeat it.
- Pointing at, focusing or tapping any place on the shelf names its parts, whether or not that body has been found.
- A journey that was saved before there was glass opens where it was, with none. If it was finished, its body is on the shelf with 0.

Four rules must always hold. No piece is made, lost or counted twice. Every body can bring all three across each stretch that offers them. Nothing that a player does takes a body off the shelf or lowers its best. The shelf has the highest total that each body's journey has had while the other log was reached.

## The rules that it keeps

These are proved, except where a line says otherwise. The proofs don't rule out a crash. Nor do they cover what the page draws, or that each key, click and frame runs the right rule, which are only tested.

- **Each checkpoint wakes exactly one part.** It's the one that was chosen, and nothing wakes between checkpoints (journey.stet).
- **A hand or a foot never wakes before its limb,** nor the head before the neck (body.stet).
- **There's always a choice** of at least two parts, and none that's offered is refused (body.stet, journey.stet).
- **No checkpoint is skipped.** All those behind the log are reached. Arriving reaches just that one, and the other stretches keep their bests (journey.stet). In play, the log arrives when it's at the end of its stretch, and only then (play.stet).
- **Going back to a checkpoint restores that choice.** The log has the body that it first arrived with, and tries on the part that was chosen. Choosing the same gives the same body and stretch, and keeps the later checkpoints. Choosing differently leaves them unreached (journey.stet, play.stet).
- **Each later checkpoint remembers the part that last woke there,** whatever you choose before it. One where nothing has woken has no reminder, and a new journey has none. Arriving and going back leave the reminders alone (journey.stet). When a choice opens, the log tries on the remembered part, if that can wake (play.stet). The faint bodies farther along the trail are only tested.
- **A reminder never wakes a part, reaches a checkpoint or earns glass by itself.** Trying its part on leaves the journey as it was (play.stet). Opening a save, even a damaged one, gives no part, checkpoint or glass for its reminders (saved.stet, journey.stet).
- **The creature that you move has the journey's body.** Only while you choose does it try on a part, and just the one that you're looking at (play.stet). It's moved and posed with just that body's limbs, hands, feet and head (creature.stet, pose.stet).
- **The ending has one ghost for every body** of the journey, from the bare log to the last, each with that body's limbs. There are none before the end (play.stet, procession.stet).
- **No piece of glass is made, lost or counted twice on a stretch.** The last four stretches always have three pieces, each lying, falling or carried, and the others have none. Every new attempt has them lying in their first places (glass.stet, play.stet). That a spilled piece lands where the log can get it back is only tested.
- **Only a tumble spills glass,** and each hand keeps one piece. A falling piece isn't picked up before it has landed (attempt.stet, glass.stet). What counts as a tumble, and when a piece is picked up, are only tested.
- **A crossing earns what the log carries, and each stretch keeps its best.** Crossing again never lowers the total, which is never over 12 (journey.stet, play.stet). That the total is the sum of those bests, each counted once, is only tested.
- **No change to the shelf takes a body off it or lowers its best.** Recording a total keeps the higher one, and touches no other body. A journey counts for its finished body with its whole total, wherever the log is, and for nothing unless the other log is reached (shelf.stet). Recording that at the right times, and saving the shelf, are only tested: after every event in the page's tests, the shelf has to have at least that total (game.stet). If the saved shelf is damaged, it opens empty.
- **A journey comes back just as it was saved,** reminders included, though a stretch that was under way starts again (saved.stet). Saving at the right times, keeping the save in the browser, and opening one from an older version are only tested.
- **Start over only runs after the player has said yes** to a question (app.stet). That nothing else throws a journey away is only tested.
- **A note is only played once the speaker has said that it's running,** so that notes don't pile up while the browser holds the sound back (sound.stet).

**Every stretch is tested for the body that will cross it.** This rule is checked on every call. Before a stretch is shown, two unseen scouts play it with that body and the player's two keys. One hurries and one dawdles. The terrain is lowered until both get across, and if they never did, the game would stop with an error.

It's proved that no stretch skips that trial, and so that some run of keys takes the log from its start to its end within 32 seconds (stretch.stet, scout.stet, play.stet). That run may change keys 120 times a second. Crossing at a person's pace is only tested. Tests also show that all 181 stretches that the choices lead to pass the trial, and keep their dunes, rocks and pools at half their height or more.

These are only tested too:

- On every stretch, a player who copies either scout's keys ends just where it did. One who holds the right key and heeds the "Stuck?" hint gets across within a minute, at 10, 60 and 144 frames a second.
- **Every body can bring all three pieces across.** This is tried on every stretch with glass that the choices lead to, by players who change keys only every 0.2 to 0.4 seconds. On each, one way of playing succeeds within a minute for at least four of those five speeds. Only holding → never brings all three across the fourth stretch, so it never earns 12.
- A body moves the same with glass as without. For every tumble of a player who only holds →, on every stretch with a gauge, the glass lands to the log's left and can be fetched. That it lands in view is tried on the narrowest phone.
- The gauge warns in time, and on level sand, letting go within half a second keeps every body of three to five parts up.
- The physics. Each of the 83 bodies goes the way that it's pushed, and every limb paddles with either key. On level sand, waking a part never adds tumbles, and every grown body walks.
- Each part does something itself. Every body that has just woken one is dropped on sand and into water beside a twin, which has the same stance and balance but not the part, and they tumble differently in at least one fall. On the smallest body that can have it, each kind of part swims farther, a hand or a foot climbs farther, a neck vaults, and a head breaks a fall.
- Resting partway along a stretch, or pressing keys at random, doesn't strand the log. Each test run tries some 7,000 runs of keys, from all along every stretch. That's still a sample, so after changing the physics or the routes, also run `stet test site/src/stretch.tests --for 90s`.
- The page waits for Enter or a click before it wakes a part. It draws the poses, the terrain, the cards and the reminders that the rules give it, names each place on the shelf, and puts the ghosts where they can be seen.
- Enter wakes the highlighted part after a click, a tap or a dialog, and stays with a button that the keyboard went to. A marked choice isn't moved by a key just after arriving, nor any choice by a resting mouse.
- The notice of a failed save covers no card or button, on nine screens from 320 by 568 and 480 by 320 up to 1280 by 720.
- Tabs share one journey and one shelf, even a tab that slept through a save. If two save within a few milliseconds, the later wins.

Muting and the chime's notes are tested with a fake speaker, and the real one only for errors. Nobody has listened to it. On a touch screen the first hold is silent, since a browser allows no sound until a finger has lifted.

## Where the brief was open

- There are ten parts, and a journey wakes six. A patch offers whatever can still wake, so it stops offering a neck once there is one. The head is an addition, to give the neck an end as the other limbs have.
- "Restores that choice" could mean the question or the answer, so going back gives both.
- "Changes how the body tumbles" happens in two ways. Any part adds balance, and it also pushes on whatever it touches. So on level sand, a part that doesn't reach the ground adds only balance, as do a two-legged walker's arms, neck and head. The owner has said that this is fine.
- Choosing differently leaves the later checkpoints unreached without asking first, as the owner decided.
- Three bodies seldom get up a climb by letting go at every warning: a leg and a neck with a foot or a head on Windrow, and an arm, a neck and a head on the Knuckles. They bring all three pieces by tumbling up it and going back for what spills. The owner has said that this is fine, so their glass stays spread out.

## The code

In site/src, game.stet, finds.stet, controls.stet and sound.stet hold the page's state, app.stet and views/ draw it, and speaker.stet plays its notes. views/focus.stet keeps Enter with the choice, and views/mouse.stet knows a resting mouse. That reads where the mouse is, so a test that clicks at a fresh choice runs in Chromium. The other files are plain functions. Start at journey.stet and play.stet for the rules, at glass.stet and shelf.stet for the gift, or at gait.stet and creature.stet for the movement.

It uses Stet's look, icons, dialog, tooltips, floating panel, notices, shortcuts and list keys. The two moving keys don't go through widgets/shortcuts, which hears presses but not holds. The shelf is a list of pictures with nothing to sort, so it isn't a table. Its names are in a floating panel, since a tap shows neither a tooltip nor a hover card. Hints are written in the sky and not as toasts, since each should last just as long as its cause.
