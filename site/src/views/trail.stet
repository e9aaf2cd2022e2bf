// The map along the top, which shows how far the log has come and goes back to any checkpoint.
import icons { Icon }
import ../body { Body, grown_size }
import ../game
import ../glass
import ../journey { Mark }
import ../words
import ./figure { Portrait }
import ./sea_glass { Pips }

pub view Trail() {
  <nav aria-label="Checkpoints">
    <span class="stop"><Portrait body={Body.bare()}/></span>
    for checkpoint in 0..=grown_size {
      <Track stage={checkpoint}/>
      <Stop checkpoint={checkpoint}/>
    }
  </nav>
}

view Track(stage: Int) {
  <div class="track">
    <span style.width="{percent_crossed(stage)}%"></span>
    if glass.is_offered_on(stage) and game.journey.stages.get(stage) is some(found) {
      name = "{found.stretch.name}: {words.pieces(found.glass(), glass.per_stretch)}"
      <div class="earned" role="img" aria-label={name} data-tip={name}>
        <Pips filled={found.glass()}/>
      </div>
    }
  </div>
}

live percent_along = (100.0 * game.pose.position.x / game.ground.length).to_int_clamped(0, 100)

fn percent_crossed(stage: Int) -> Int {
  if stage == game.journey.at and not game.journey.has_arrived { return @percent_along }
  if stage <= game.journey.at { 100 } else { 0 }
}

view Stop(checkpoint: Int) {
  live is_here = game.journey.has_arrived and game.journey.at == checkpoint
  live mark = game.journey.mark_at(checkpoint)
  live label = label_for(checkpoint, @mark)

  <button
    class="plain stop"
    class.other-log={checkpoint == grown_size}
    aria-label={@label}
    aria-current={if @is_here { "step" } else { "false" }}
    data-tip={@label}
    disabled={not game.journey.has_reached(checkpoint)}
    on.click={game.return_to(checkpoint)}
  >
    if checkpoint == grown_size {
      <Portrait body={Body.bare()} is_asleep={not game.journey.has_reached(checkpoint)}/>
    } else if @mark is some(mark) {
      match mark.kind {
        :choice => <Portrait body={mark.body} newest={mark.part}/>
        :reminder => <span class="faint"><Portrait body={mark.body} newest={mark.part}/></span>
      }
    } else {
      <Icon name={icons.sun}/>
    }
  </button>
}

fn label_for(checkpoint: Int, shown: Mark?) -> Text {
  place = if checkpoint == grown_size { "the other log" } else { "checkpoint {checkpoint + 1}" }
  lead = if game.journey.has_reached(checkpoint) { "Go to {place}" } else { "Still ahead: {place}" }
  mark = shown else return lead
  woke = if mark.kind == :reminder { "woke last time" } else { "woke" }
  "{lead}, where {words.part_name(mark.body, mark.part)} {woke}"
}
