// Scouts test a stretch of beach for a body. They play it unseen, in an attempt like the player's,
// with nothing but the player's two keys.
import ./attempt { Attempt }
import ./body { Body }
import ./creature { Push, tick, ticks_per_second }
import ./glass { first_places }
import ./ground { Ground }

// A scout holds the right key. When that stops getting it anywhere, it backs up and takes a run.
pub type Scout { farthest: F64 = F64.min_value(), ticks_stuck: Int = 0 }

const patience = 4 * ticks_per_second
const run_up = ticks_per_second

pub fn Scout.new() -> Scout { Scout {} }

// Call this once a tick, with how far the creature has got.
pub fn Scout.push(edit self, x: F64) -> Push {
  @ticks_stuck = (@ticks_stuck + 1) % (patience + run_up)

  // Progress counts afresh after a run-up. Otherwise a scout that slid a long way down would back
  // up again and again, before it had made up the ground.
  has_backed_up = @ticks_stuck == 0
  if has_backed_up or x > @farthest + 10.0 {
    @farthest = x
    @ticks_stuck = 0
  }

  if @ticks_stuck < patience { :right } else { :left }
}

const time_limit = 32 * ticks_per_second

// The scout lets go of the keys for the last `pause` ticks of every four seconds.
fn crosses(body: Body, ground: Ground, pause: Int) -> Bool {
  claim if result { can_be_crossed(body, ground) }

  breath = 4 * ticks_per_second
  var attempt = Attempt(body, places: first_places(body, ground)), scout = Scout()
  spec var keys: [Push] = []  // The keys that the scout presses are the ones that get across.
  for now in 0..time_limit {
    invariant keys.size == now and identical(played(body, ground, keys), some(attempt))

    is_resting = now % breath >= breath - pause
    push = if is_resting { Push.neither } else { scout.push(attempt.creature.position.x) }
    attempt.advance(ground, push, tick)
    spec keys += [push]
    prove identical(played(body, ground, keys), some(attempt))
    if attempt.has_crossed(ground) { return true }
  }

  false
}

// One crossing could be a lucky bounce, so it takes a scout that hurries and one that dawdles.
pub fn passes_trial(body: Body, ground: Ground) -> Bool {
  claim if result { can_be_crossed(body, ground) }

  crosses(body, ground, 0) and crosses(body, ground, ticks_per_second * 2 / 3)
}

// Whether some keys, one for each tick, take a new attempt to the far end within 32 seconds.
pub spec fn can_be_crossed(body: Body, ground: Ground) -> Bool {
  any keys: [Push] {
    keys.size <= 32 * ticks_per_second
      and played(body, ground, keys) is some(attempt)
      and attempt.creature.position.x >= ground.length
  }
}

spec fn played(body: Body, ground: Ground, keys: [Push]) -> Attempt? {
  push = keys.last() else return at_start(body, ground)
  before = played(body, ground, keys[..keys.size - 1]) else return none
  before.advanced(ground, push, tick)
}

// To a proof, an optional result is none if the call panics.
fn at_start(body: Body, ground: Ground) -> Attempt? {
  Attempt(body, places: first_places(body, ground))
}
