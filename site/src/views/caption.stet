// The few words in the sky that say what's happening, and what to do about it.
import ../game
import ../words

data Lines { heading: Text, detail: Text }

live lines: Lines? = match game.journey.phase() {
  :choosing => at_checkpoint()
  :traveling => if game.attempt.has_begun { hint() } else { before_setting_off() }
  :ended => Lines { heading: "Together", detail: "It took every one of these bodies to get here." }
}

fn at_checkpoint() -> Lines {
  heading = "A patch of sunlight"
  earlier = game.journey.choice_at(game.journey.at) else return Lines {
    heading,
    detail: "It's warm enough to wake one part. Pick a card, or use ← → and Enter.",
  }

  name = words.part_name(game.journey.body().waking(earlier), earlier)
  Lines {
    heading,
    detail: "You woke {name} here. Wake something else, and the way on starts afresh.",
  }
}

fn before_setting_off() -> Lines {
  if game.journey.at == 0 {
    return Lines {
      heading: "Driftwood Learns to Walk",
      detail: "Two logs wash ashore, a whole beach apart. Hold → or ← to roll.",
    }
  }

  advice = if game.journey.at is 3 | 4 {
    "Let go now and then to keep your balance."
  } else {
    "Hold → to go on."
  }

  Lines {
    heading: game.journey.stretch().name,
    detail: "{words.gait_name(game.journey.body())} now, with the same two keys. {advice}",
  }
}

fn hint() -> Lines? {
  if game.attempt.creature.is_straying() {
    return Lines { heading: "Not that way", detail: "The other log is off to the right." }
  }

  if not game.attempt.is_stuck() { return none }
  Lines {
    heading: "Stuck?",
    detail: "Back up with ←, and take a run at it. Or retry the stretch with R.",
  }
}

pub view Caption() {
  <div class="caption" role="status">
    if @lines is some(lines) {
      <hgroup key={lines.heading}>
        <h1>{lines.heading}</h1>
        <p>{lines.detail}</p>
      </hgroup>
    }
  </div>
}
