// The few words in the sky that say what's happening, and what to do about it.
import ../finds
import ../game
import ../glass
import ../words

data Lines { heading: Text, detail: Text }

live lines: Lines? = match game.journey.phase() {
  :choosing => Lines { heading: "A patch of sunlight", detail: at_checkpoint() }
  :traveling => if game.attempt.has_begun { hint() } else { before_setting_off() }
  :ended => Lines { heading: "Together", detail: "It took every one of these bodies to get here." }
}

fn at_checkpoint() -> Text {
  if game.marked_card is some(mark) {
    name = words.part_name(mark.body, mark.part)
    return match mark.kind {
      :choice => "You woke {name} here. Wake something else, and the way on starts afresh."
      :reminder => "Last time you woke {name} here."
    }
  }

  opening = if game.journey.at + 1 == glass.first_stretch {
    "Sea glass lies ahead, to take as a gift."
  } else {
    "It's warm enough to wake one part."
  }

  "{opening} Pick a card, or use ← → and Enter."
}

fn before_setting_off() -> Lines {
  if game.journey.at == 0 {
    return Lines {
      heading: "Driftwood Learns to Walk",
      detail: "Two logs wash ashore, a whole beach apart. Hold → or ← to roll.",
    }
  }

  // A journey that was saved before there was glass may meet it on a later stretch.
  is_new_to_glass = game.attempt.has_gauge() and game.journey.total() == 0
  if game.journey.at == glass.first_stretch or is_new_to_glass {
    return Lines {
      heading: game.journey.stretch().name,
      detail: "{words.gait_name(game.journey.body())} now. Pick up sea glass for the other log. "
        + "A tumble spills it, so let go when the gauge warns you.",
    }
  }

  advice = if game.journey.at == 4 {
    "Let go now and then to keep your balance."
  } else {
    "Hold → to go on."
  }

  Lines {
    heading: game.journey.stretch().name,
    detail: "{words.gait_name(game.journey.body())} now, with the same two keys. {advice}",
  }
}

fn hint() -> Lines? {
  if game.attempt.creature.is_straying() {
    return Lines { heading: "Not that way", detail: "The other log is off to the right." }
  }

  if not game.attempt.is_stuck() { return none }
  var detail = "Back up with ←, and take a run at it. Or retry the stretch with R."
  if game.attempt.has_gauge() { detail += " Holding on through a tumble can get the log up." }
  Lines { heading: "Stuck?", detail }
}

pub view Caption() {
  <div class="caption" role="status">
    if @lines is some(lines) {
      <hgroup key={lines.heading}>
        <h1>{lines.heading}</h1>
        <p>{lines.detail}</p>
      </hgroup>
    }
    if game.journey.phase() == :choosing and finds.news == :new_best {
      <strong class="news">"A new best for your shelf!"</strong>
    }
    if game.journey.phase() == :ended { <Outcome/> }
  </div>
}

view Outcome() {
  live pieces = words.pieces(game.journey.total(), glass.per_journey)

  <div class="outcome">
    <span>
      if game.journey.total() == 0 {
        "{@pieces}. You're the gift."
      } else {
        "You brought {@pieces}."
      }
    </span>
    match finds.news {
      some(:new_body) => <strong>"A new body for your shelf!"</strong>
      some(:new_best) => <strong>"A new best for this body!"</strong>
      none => {}
    }
  </div>
}
