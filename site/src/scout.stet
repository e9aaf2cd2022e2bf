// Scouts test a stretch of beach for a body. They play it unseen, with the game's own physics and
// nothing but the player's two keys.
import ./body { Body }
import ./creature { Creature, Push, ticks_per_second }
import ./ground { Ground }

// A scout holds the right key. When that stops getting it anywhere, it backs up and takes a run.
pub type Scout { farthest: F64 = F64.min_value(), ticks_stuck: Int = 0 }

const patience = 4 * ticks_per_second
const run_up = ticks_per_second

pub fn Scout.new() -> Scout { Scout {} }

// Call this once a tick, with how far the creature has got.
pub fn Scout.push(edit self, x: F64) -> Push {
  @ticks_stuck = (@ticks_stuck + 1) % (patience + run_up)

  // Progress counts afresh after a run-up. Otherwise a scout that slid a long way down would back
  // up again and again, before it had made up the ground.
  has_backed_up = @ticks_stuck == 0
  if has_backed_up or x > @farthest + 10.0 {
    @farthest = x
    @ticks_stuck = 0
  }

  if @ticks_stuck < patience { :right } else { :left }
}

const time_limit = 32 * ticks_per_second

// The scout lets go of the keys for the last `pause` ticks of every four seconds.
fn crosses(body: Body, ground: Ground, pause: Int) -> Bool {
  breath = 4 * ticks_per_second
  var creature = Creature(body), scout = Scout()
  for now in 0..time_limit {
    is_resting = now % breath >= breath - pause
    creature.step(ground, if is_resting { :neither } else { scout.push(creature.position.x) })
    if creature.position.x >= ground.length { return true }
  }

  false
}

// One crossing could be a lucky bounce, so it takes a scout that hurries and one that dawdles.
pub fn passes_trial(body: Body, ground: Ground) -> Bool {
  crosses(body, ground, 0) and crosses(body, ground, ticks_per_second * 2 / 3)
}
