// The map along the top, which shows how far the log has come and goes back to any checkpoint.
import icons { Icon }
import ../body { Body, grown_size }
import ../game
import ../glass
import ../words
import ./figure { Portrait }
import ./sea_glass { Pips }

pub view Trail() {
  <nav aria-label="Checkpoints">
    <span class="stop"><Portrait body={Body.bare()}/></span>
    for checkpoint in 0..=grown_size {
      <Track stage={checkpoint}/>
      <Stop checkpoint={checkpoint}/>
    }
  </nav>
}

view Track(stage: Int) {
  <div class="track">
    <span style.width="{percent_crossed(stage)}%"></span>
    if stage >= glass.first_stretch and game.journey.stages.get(stage) is some(found) {
      name = "{found.stretch.name}: {words.pieces(found.glass(), glass.per_stretch)}"
      <div class="earned" role="img" aria-label={name} data-tip={name}>
        <Pips filled={found.glass()}/>
      </div>
    }
  </div>
}

live percent_along = (100.0 * game.pose.position.x / game.ground.length).to_int_clamped(0, 100)

fn percent_crossed(stage: Int) -> Int {
  if stage == game.journey.at and not game.journey.has_arrived { return @percent_along }
  if stage <= game.journey.at { 100 } else { 0 }
}

view Stop(checkpoint: Int) {
  live is_here = game.journey.has_arrived and game.journey.at == checkpoint

  <button
    class="plain stop"
    class.other-log={checkpoint == grown_size}
    aria-label={label(checkpoint)}
    aria-current={if @is_here { "step" } else { "false" }}
    data-tip={label(checkpoint)}
    disabled={not game.journey.has_reached(checkpoint)}
    on.click={game.return_to(checkpoint)}
  >
    if checkpoint == grown_size {
      <Portrait body={Body.bare()} is_asleep={not game.journey.has_reached(checkpoint)}/>
    } else if game.journey.choice_at(checkpoint) is some(part) {
      <Portrait body={game.journey.stages[checkpoint + 1].body()} newest={part}/>
    } else if game.journey.foresee(checkpoint) is some((part, body)) {
      <span class="faint"><Portrait body={body} newest={part}/></span>
    } else {
      <Icon name={icons.sun}/>
    }
  </button>
}

fn label(checkpoint: Int) -> Text {
  place = if checkpoint == grown_size { "the other log" } else { "checkpoint {checkpoint + 1}" }
  lead = if game.journey.has_reached(checkpoint) { "Go to {place}" } else { "Still ahead: {place}" }
  if game.journey.foresee(checkpoint) is some((part, body)) {
    return "{lead}, where {words.part_name(body, part)} woke last time"
  }

  part = game.journey.choice_at(checkpoint) else return lead
  "{lead}, where {words.part_name(game.journey.stages[checkpoint + 1].body(), part)} woke"
}
