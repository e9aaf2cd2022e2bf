// The player's attempt at one stretch.
import ./body { Body }
import ./creature { Creature, Push, tick }
import ./glass { Glass }
import ./ground { Ground }
import ./ticker { Ticker }
import ./vector { Vector }

pub type Attempt {
  pub creature: Creature,
  pub readonly glass: Glass,
  pub readonly has_begun: Bool = false,
  pub readonly is_warned: Bool = false,  // The player is being told to let go.
  ticker: Ticker = Ticker(),
  farthest: F64 = 0.0,
  seconds_stuck: F64 = 0.0,
}

// `places` is where the stretch's glass lies.
pub fn Attempt.new(body: Body, x: F64 = 0.0, places: [F64] = []) -> Attempt {
  claim identical(result.glass, Glass(places))

  Attempt { creature: Creature(body, x: x), glass: Glass(places) }
}

// Nothing moves before the first key, so the player starts exactly as the scouts did.
pub fn Attempt.advance(edit self, ground: Ground, push: Push, seconds: F64) {
  if push != :neither { @has_begun = true }
  if not @has_begun { return }

  for _ in 0..@ticker.ticks_in(seconds) {
    if @has_crossed(ground) { return }
    @step(ground, push)
  }
}

fn Attempt.step(edit self, ground: Ground, push: Push) {
  // Only a tumble spills glass. It leaves one piece in each hand, if the log had that many.
  claim if @creature.tumbles > old @creature.tumbles {
    min(old @glass.carried(), @creature.body.hands) <= @glass.carried() <= @creature.body.hands
  } else {
    @glass.carried() >= old @glass.carried()
  }

  tumbles = @creature.tumbles
  @creature.step(ground, push)
  @glass.step(@creature, ground)
  if @creature.tumbles > tumbles { @glass.spill(@creature.body.hands) }
  @note_progress(push)
  @is_warned = @creature.needs_rest(@is_warned and push == :neither)
}

// Claims use this to speak of `advance`. To them, the result is none if the physics panics.
pub fn Attempt.advanced(self, ground: Ground, push: Push, seconds: F64) -> Attempt? {
  var next = self
  next.advance(ground, push, seconds)
  next
}

// Lets the creature come to a stand, once it has crossed the last stretch.
pub fn Attempt.settle(edit self, ground: Ground, seconds: F64) {
  for _ in 0..@ticker.ticks_in(seconds) { @creature.step(ground, :neither) }
}

// Progress counts afresh from wherever the player backs up to, so a slow climb isn't being stuck.
fn Attempt.note_progress(edit self, push: Push) {
  if push == :right { @seconds_stuck += tick }
  if push == :left or @creature.position.x > @farthest + 10.0 {
    @farthest = @creature.position.x
    @seconds_stuck = 0.0
  }
}

// A smaller body can hardly help tumbling, and a grown one never loses its balance.
pub fn Attempt.has_gauge(self) -> Bool { @creature.body.size() is 3..=5 }

pub fn Attempt.has_crossed(self, ground: Ground) -> Bool { @creature.position.x >= ground.length }

// Someone who has slid a long way back isn't stuck while they make up the ground.
pub fn Attempt.is_stuck(self) -> Bool {
  @seconds_stuck > 3.0 and @creature.position.x > @farthest - 250.0
}

// Where the creature is between two ticks. Drawing it there keeps it from juddering.
pub fn Attempt.position(self) -> Vector {
  @creature.position + @creature.velocity * @ticker.spare_seconds
}
