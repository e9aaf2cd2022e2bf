// The few words in the sky that say what's happening, and what to do about it.
import ../finds
import ../game
import ../glass
import ../journey { Phase }
import ../shelf { News }
import ../words

const title = "Driftwood Learns to Walk"

data Lines { heading: Text, detail: Text }

live lines: Lines? = match game.journey.phase() {
  :choosing => Lines { heading: "A patch of sunlight", detail: at_checkpoint() }
  :traveling => if game.attempt.has_begun { hint() } else { before_setting_off() }
  :ended => Lines { heading: "Together", detail: "It took every one of these bodies to get here." }
}

fn at_checkpoint() -> Text {
  if game.marked_card is some(mark) {
    name = words.part_name(mark.body, mark.part)
    return match mark.kind {
      :choice => "You woke {name} here. Wake something else, and the way on starts afresh."
      :reminder => "Last time you woke {name} here."
    }
  }

  opening = if game.journey.at + 1 == glass.first_stretch {
    "Sea glass lies ahead, to take as a gift."
  } else {
    "It's warm enough to wake one part."
  }

  "{opening} Pick a card, or use ← → and Enter."
}

type Lesson = rolling | gathering | balancing | going_on

const second_glass_stretch = glass.first_stretch + 1

// What the sky teaches at the start of a stretch. A player who hasn't earned any glass yet hears of
// it again, for as long as there's a gauge to heed.
table lesson_for(stretch: Int, has_gauge: Bool, total: Int) -> Lesson {
  0                            | _    | _ => :rolling
  glass.first_stretch          | _    | _ => :gathering
  _                            | true | 0 => :gathering
  caption.second_glass_stretch | _    | _ => :balancing
  _                            | _    | _ => :going_on
}

fn before_setting_off() -> Lines {
  lesson = lesson_for(game.journey.at, game.attempt.has_gauge(), game.journey.total())
  gait = words.gait_name(game.journey.body())
  Lines {
    heading: if lesson == :rolling { title } else { game.journey.stretch().name },
    detail: match lesson {
      :rolling => "Two logs wash ashore, a whole beach apart. Hold → or ← to roll."
      :gathering => "{gait} now. Pick up sea glass for the other log. "
        + "A tumble spills it, so let go when the gauge warns you."
      :balancing => "{gait} now, with the same two keys. Let go now and then to keep your balance."
      :going_on => "{gait} now, with the same two keys. Hold → to go on."
    },
  }
}

fn hint() -> Lines? {
  if game.attempt.creature.is_straying() {
    return Lines { heading: "Not that way", detail: "The other log is off to the right." }
  }

  if not game.attempt.is_stuck() { return none }
  var detail = "Back up with ←, and take a run at it. Or retry the stretch with R."
  if game.attempt.has_gauge() { detail += " Holding on through a tumble can get the log up." }
  Lines { heading: "Stuck?", detail }
}

table news_line(phase: Phase, news: News?) -> Str? {
  :choosing | some(:new_best) => "A new best for your shelf!"
  :ended    | some(:new_best) => "A new best for this body!"
  :ended    | some(:new_body) => "A new body for your shelf!"
  _         | _               => none
}

live shelf_news = news_line(game.journey.phase(), finds.news)

pub view Caption() {
  <div class="caption" role="status">
    if @lines is some(lines) {
      <hgroup key={lines.heading}>
        <h1>{lines.heading}</h1>
        <p>{lines.detail}</p>
      </hgroup>
    }
    if game.journey.phase() == :ended {
      <Outcome/>
    } else if @shelf_news is some(line) {
      <strong class="news">{line}</strong>
    }
  </div>
}

view Outcome() {
  live pieces = words.pieces(game.journey.total(), glass.per_journey)

  <div class="outcome">
    <span>
      if game.journey.total() == 0 {
        "{@pieces}. You're the gift."
      } else {
        "You brought {@pieces}."
      }
    </span>
    if @shelf_news is some(line) { <strong>{line}</strong> }
  </div>
}
