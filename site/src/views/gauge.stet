// Shows how close the body is to falling. It's below the log, clear of the words in the sky.
import ../creature { warning_seconds }
import ../game
import ../vector { Vector }
import ./svg

const width = 110.0

pub view Gauge() {
  live x = game.pose.position.x
  live creature = game.attempt.creature
  live notch = width * (1.0 - warning_seconds / @creature.gait.steady_seconds)

  // Over a deep pool it stays just below a swimmer's feet.
  live y = min(game.ground.level(@x), 70.0) + 30.0

  <g class="gauge" class.warned={game.attempt.is_warned} transform={svg.placed(Vector(@x, @y))}>
    <rect class="plate" x="-68" width="136" height="58" rx="14"/>
    <g transform="translate({-width / 2.0} 10)">
      <rect class="groove" width={width} height="11" rx="3"/>
      <rect class="strain" width={(width * @creature.strain()).round_to(1)} height="11" rx="3"/>
      <path class="notch" d="M {@notch} -3 v 17"/>
    </g>
    if game.attempt.is_warned {
      <path class="sign" d="M -46 28 l 12 21 h -24 Z"/>
      <path class="bang" d="M -46 35 v 6 m 0 4.5 v 0"/>
      <text x="14" y="47">"Let go!"</text>
    } else {
      <text y="46">
        if @creature.is_steady() { "Steady" } else { "Wobbling" }
      </text>
    }
  </g>
}
