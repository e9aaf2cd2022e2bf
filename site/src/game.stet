// The state of the game, and the moves that change it.
import storage
import ./arrival
import ./body { Part, grown_size }
import ./controls
import ./finds
import ./journey { Journey }
import ./knocks { Knocks }
import ./play { Play }
import ./saved { Saved }
import ./sound
import ./vector { Vector, easing }

live slot = storage.slot("journey", Saved {}, on.outside_change: catch_up())

var play = Play(@slot.value.restore())
pub var knocks = Knocks()

// The place that the picture is centered on, measured from the start of this stretch.
pub var camera = Vector(look_ahead, 0.0)

// Views read the play through these, so that one that shows the journey isn't drawn every frame.
pub live journey = @play.journey
pub live attempt = @play.attempt
pub live procession = @play.procession
pub live eyed = @play.eyed
pub live marked_card = @journey.marked_card()
pub live ground = @journey.stretch().ground
pub live pose = @play.pose()

// Whatever the player does next, the total that they can see is already safe on the shelf.
tested claim if @journey.has_reached(grown_size) {
  finds.all.best(@journey.stages[grown_size].body()) is some(best) and best >= @journey.total()
}

const look_ahead = 110.0

// How far the other log lies beyond the end of the last stretch.
pub const meeting_gap = 150.0

task open {
  finds.shelve(@journey)  // It may have been finished before there was a shelf.
  @camera = camera_target()
}

pub fn advance(seconds: F64) {
  @play.advance(controls.push, seconds)
  if @journey.phase() == :traveling { follow_log() }
  @camera += (camera_target() - @camera) * easing(3.5, seconds)
}

fn follow_log() {
  for knock in @knocks.listen(@pose, @ground) { sound.knock(knock) }
  if not @play.arrive() { return }

  arrival.begin()
  controls.release_all()
  save()
  if @journey.phase() == :ended { sound.chime(@journey.body().size()) }
}

pub fn eye(part: Part) { @play.eye(part) }

pub fn wake(part: Part) {
  var next = copy @journey
  if not next.wake(part) { return }

  @camera.x -= @ground.length
  go_on_with(next)
  sound.chime(@journey.body().size())
}

// Puts the log at the start of the stretch that it's on.
pub fn retry() {
  if not @journey.has_arrived { place_log(@journey) }
}

pub fn return_to(checkpoint: Int) {
  var next = copy @journey
  if not next.return_to(checkpoint) { return }

  go_on_with(next)
  controls.release_all()
  @camera = camera_target()
}

pub fn start_over() {
  go_on_with(Journey())
  @camera = camera_target()
}

fn go_on_with(next: Journey) {
  place_log(next)
  save()
}

fn place_log(along: Journey) {
  @play = Play(along)
  @knocks = Knocks()
  arrival.leave_behind()
}

fn save() {
  // A frozen tab doesn't hear of saves. If it missed one, this runs `catch_up` at once, and so that
  // save replaces the move that was just made.
  @slot.read_again()

  // The shelf goes first, or a tab that follows this save could be the one to get the news.
  finds.shelve(@journey)
  @slot.set(Saved.of(@journey))
}

// All tabs play one journey, so that one that was left open can't save an older one over it.
fn catch_up() {
  newest = @slot.found else return
  place_log(newest.restore())
  finds.shelve(@journey)
  controls.release_all()
  @camera = camera_target()
}

// The camera follows the ground under the log, so that it doesn't bounce with every tumble.
fn camera_target() -> Vector {
  if @journey.phase() == :ended { return Vector(@ground.length + meeting_gap / 2.0, -56.0) }
  if @journey.has_arrived { return Vector(@ground.length, 0.0) }

  // It looks back at spilled glass, which would otherwise land off the edge of a phone's screen.
  x = @attempt.position().x
  lead = if @attempt.glass.has_spilled_near(x) { -80.0 } else { look_ahead }
  Vector(x + lead, 0.75 * min(@ground.level(x), 40.0))
}
