# Driftwood Learns to Walk

Two logs wash ashore, a whole beach apart. Roll one toward the other, across dunes, rocks and tide pools. Each of six patches of sunlight wakes one part, which then paddles with the same two keys, until tumbling has turned into walking. A journey takes about three minutes, and can end in any of 19 bodies.

It's a web page of HTML and SVG, written in Stet. Stet's pages are experimental, and this one has only been tried in Chromium.

    stet run --watch    # serves it at http://127.0.0.1:8080, and needs Node 22.15 or later
    stet test
    stet prove

## Playing

- Hold **←** or **→**, **A** or **D**, or a button in a bottom corner. If you're stuck, back up and take a run. Letting go for a moment steadies a body that's about to fall.
- In the sunlight, click a card, or use the same two keys and **Enter**. An arm or a hand leads on to rocks, a leg or a foot to dunes, and the neck or the head to tide pools.
- The trail along the top goes to any checkpoint that you've reached. Later ones are kept until you choose differently.
- **R** retries a stretch, **N** starts over, and **M** mutes the sound.

The browser saves the journey at each checkpoint. If it's open in two tabs, the later save wins.

## The rules that it keeps

These are proved, in body.stet, journey.stet and stretch.stet:

- **Each checkpoint wakes exactly one part.** It's the one that was chosen, and nothing wakes between checkpoints.
- **A hand or a foot never wakes before its limb,** nor the head before the neck.
- **There's always a choice** of at least two parts, and none that's offered is refused.
- **Going back to a checkpoint restores that choice.** It's open again to the body that first faced it, with what was chosen remembered. Choosing the same gives the same body and the same stretch.
- **The ending has one ghost for every body,** from the bare log to the last, in order.

**Every stretch is tested for the body that will cross it.** This rule is checked on every call. Before a stretch is shown, two unseen scouts play it with that body, the game's physics and the two keys. One hurries and one dawdles, and the terrain is lowered until both get across. It's proved that no stretch skips that trial. That some height always passes is only tested, for every choice that a player can make.

These are only tested too:

- The physics and the scouts. Each of the 83 bodies goes the way that it's pushed. On level sand, waking a part never adds tumbles, and every grown body walks.
- That resting partway along a stretch, or pressing keys at random, doesn't strand the log.
- Saving and restoring.
- The page itself: noticing that the log has reached a checkpoint, the controls, and drawing the body, the terrain, the offers and the ghosts that the rules give it.

The sound is tested only for errors. Nobody has listened to it.

## Where the brief was open

- There are ten parts, and a journey wakes six. A patch offers whatever can still wake, so it stops offering a neck once there is one. The head is an addition, to give the neck an end as the other limbs have.
- "Restores that choice" could mean the question or the answer, so going back gives both.

## The code

In site/src, game.stet, controls.stet and sound.stet hold the page's state, and app.stet and views/ draw it. The other files are plain functions. Start at journey.stet for the rules, or at gait.stet and creature.stet for the movement.

It uses Stet's look, icons, dialog, tooltips, shortcuts and list keys. The two moving keys don't go through widgets/shortcuts, which hears presses but not holds. Hints are written in the sky and not as toasts, since each should last just as long as its cause.
