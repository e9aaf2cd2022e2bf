// The other log and its gift, the ghosts, and the list of the bodies that they were.
import ../arrival
import ../dialogs
import ../game
import ../glass
import ../journey { Stage }
import ../vector { Vector }
import ../words
import ./backdrop { horizon }
import ./figure { Figure, Portrait }
import ./sea_glass { Pips, Shard }
import ./svg

// It faces the way that the player comes from.
pub view OtherLog(x: F64) {
  <g class="other-log" transform="translate({x} 0) scale(-1 1)">
    <Figure
      pose={game.procession.other_log_pose()}
      newest={:arm}
      is_asleep={game.journey.phase() != :ended}
    />
  </g>
}

// Each piece rests on the sand or on two earlier ones, so that any number of them make a heap.
const heap = [
  (0, 0), (2, 0), (1, 1), (-2, 0), (-1, 1), (0, 2), (4, 0), (3, 1), (2, 2), (-4, 0), (-3, 1),
  (-2, 2),
]

// The glass is tossed into a heap below the other log, once that has risen.
pub view Gift(x: F64) {
  <g class="gift">
    for n, (across, up) in heap[..game.journey.total()] key n {
      <g transform={svg.placed(Vector(x + 11.5 * F64(across), -7.0 - 15.0 * F64(up)))}>
        <g class="tossed" style.animation-delay="{1200 + 150 * n}ms"><Shard n={n}/></g>
      </g>
    }
  </g>
}

// The ghosts walk along the horizon, and are smaller in a narrow window so that more of them fit.
pub view Ghosts(width: F64) {
  <g transform="translate(0 {horizon}) scale({(width / 1400.0).clamp(0.42, 0.7)})">
    for n, ghost in game.procession.in_line() key n {
      <g class="ghost" opacity={0.88 * ghost.opacity}><Figure pose={ghost.pose}/></g>
    }
  </g>
}

pub view Ending() {
  <section class="ending" aria-label="Every body along the way">
    <ol>
      for n, stage in game.journey.stages key n { <Memory number={n} stage={stage}/> }
    </ol>
    // This takes the place of the paddles, so a tap may still be meant for those.
    <p class.untouchable={arrival.is_recent}>
      "Pick a checkpoint above to grow another way, or "
      <button class="link" on.click={dialogs.ask_to_start_over()}>"start over"</button>
      "."
    </p>
  </section>
}

view Memory(number: Int, stage: Stage) {
  <li>
    <span class="picture"><Portrait body={stage.body()} newest={stage.woke}/></span>
    <strong>{words.gait_name(stage.body())}</strong>
    <span class="place">{stage.stretch.name}</span>
    if stage.best is some(best) {
      <span class="tumbles">{best.tumbles.with_noun("tumble", "tumbles")}</span>
      if glass.is_offered_on(number) {
        <span class="brought" role="img" aria-label={words.pieces(best.glass, glass.per_stretch)}>
          <Pips filled={best.glass}/>
        </span>
      }
    }
  </li>
}
