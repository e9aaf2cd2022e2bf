// Draws the sea glass.
import ../game
import ../glass { in_flight, resting_place }
import ../pose { Pose }
import ../vector { Vector }
import ./svg

// The three pieces of the stretch that the log is on, wherever each one is.
pub view StretchGlass() {
  for n, piece in game.attempt.glass.pieces key n {
    match piece {
      :lying(x) => <g class="lying" transform={svg.placed(resting_place(game.ground, x))}>
        <circle r="30" fill="url(#glow)"/>
        <Shard n={n}/>
      </g>
      :falling(ticks) => {
        place = in_flight(n, ticks, game.pose.position, game.ground)
        <g class="falling" transform={svg.placed(place, angle: -0.105 * F64(ticks))}>
          <Shard n={n}/>
        </g>
      }
      :carried => {
        place = hold(game.pose, game.attempt.glass.pieces[..n].count(it => it is :carried))
        <g class="carried" transform={svg.placed(place, angle: game.pose.tilt)}><Shard n={n}/></g>
      }
    }
  }
}

// The first pieces go in the hands, which keep them in a tumble. The rest ride on the log's back.
fn hold(pose: Pose, rank: Int) -> Vector {
  hands = pose.limbs.filter(it => it.limb.kind == :arm and it.limb.is_whole)
  on_back = Vector(20.0 - 22.0 * F64(rank), -29.0).turned(pose.pitch)
  pose.position + (hands.get(rank)?.tip else on_back).turned(pose.tilt)
}

// One piece, around the origin. `n` picks its color.
pub view Shard(n: Int) {
  <g class="shard tint-{n % 3}">
    <path
      class="frosted"
      d="M -11 2 Q -11 -3 -5 -8 Q -1 -11 5 -8 Q 10 -5 11 2 Q 11 7 4 8 L -5 8 Q -11 7 -11 2 Z"
    />
    <path class="gleam" d="M -6 0 Q -4 -4 0 -5"/>
  </g>
}

// A row of places for pieces, of which the first `filled` have one.
pub view Pips(filled: Int, of: Int = glass.per_stretch) {
  <svg class="pips" viewBox="-13 -13 {26 * of} 26" aria-hidden="true">
    for n in 0..of {
      <g transform="translate({26 * n} 0)">
        if n < filled { <Shard n={n}/> } else { <circle class="hollow" r="6"/> }
      </g>
    }
  </svg>
}

// What's been earned, and apart from that what's carried. It shows once a stretch has had glass.
pub view Tally() {
  live carried = game.attempt.glass.carried()

  if glass.is_offered_on(game.journey.stages.size - 1) {
    <div class="tally" role="status" aria-label="Sea glass">
      <p class="total">
        <Pips filled={1} of={1}/>"Total {game.journey.total()} of {glass.per_journey}"
      </p>
      if glass.is_offered_on(game.journey.at) and not game.journey.has_arrived {
        <p class="carrying">"Carrying {@carried}"</p>
      }
    </div>
  }
}
