// The state of the game, and the loop that moves it.
import storage
import ./attempt { Attempt }
import ./body { Part }
import ./controls
import ./journey { Journey }
import ./knocks { Knocks }
import ./pose { Pose }
import ./procession { Procession }
import ./saved { Saved }
import ./sound
import ./vector { Vector, easing }

live slot = storage.slot("journey", Saved {})

pub var journey = @slot.value.restore()
pub var attempt = Attempt(@journey.body())
pub var knocks = Knocks()
pub var procession = Procession([])

// At a checkpoint, this is the part that the player is thinking of waking.
pub var eyed: Part? = none

// The place that the picture is centered on, measured from the start of this stretch.
pub var camera = Vector(look_ahead, 0.0)

pub live ground = @journey.stretch().ground
pub live pose = Pose { ..Pose.of(@attempt.creature, @ground), position: @attempt.position() }

const look_ahead = 110.0

// How far the other log lies beyond the end of the last stretch.
pub const meeting_gap = 150.0

task animate {
  cut_to_journey()
  var last_frame = await Window.next_frame()
  loop {
    now = await Window.next_frame()

    // A hidden tab gets no frames, so a long gap counts as a short one.
    advance(min(now - last_frame, 100.0) / 1000.0)
    last_frame = now
  }
}

fn advance(seconds: F64) {
  match @journey.phase() {
    :traveling => travel(seconds)
    :choosing => @attempt.creature.hover(@ground.length, seconds)
    :ended => {
      @attempt.settle(@ground, seconds)
      @procession.advance(seconds)
    }
  }

  @camera += (camera_target() - @camera) * easing(3.5, seconds)
}

fn travel(seconds: F64) {
  @attempt.advance(@ground, controls.push, seconds)
  for knock in @knocks.listen(@pose, @ground) { sound.knock(knock) }
  if not @attempt.has_crossed(@ground) { return }

  @journey.arrive(@attempt.creature.tumbles)
  save()
  if @journey.phase() == :ended { sound.chime(@journey.body().size()) }
  open_checkpoint()
}

fn open_checkpoint() {
  controls.release_all()
  @procession = Procession(if @journey.phase() == :ended { @journey.ghosts() } else { [] })
  if @journey.phase() == :choosing {
    eye(@journey.choice_at(@journey.at) else @journey.body().choices()[0])
  }
}

// Shows the part on the log, without waking it.
pub fn eye(part: Part) {
  @eyed = part
  @attempt.creature.reshape(@journey.body().waking(part))
}

pub fn wake(part: Part) {
  crossed = @ground.length
  if not @journey.wake(part) { return }

  save()
  sound.chime(@journey.body().size())
  @camera.x -= crossed
  retry()
}

// Puts the log at the start of the stretch that it's on.
pub fn retry() {
  if not @journey.has_arrived { place_log(0.0) }
}

fn place_log(x: F64) {
  @attempt = Attempt(@journey.body(), x: x)
  @knocks = Knocks()
  @eyed = none
}

pub fn return_to(checkpoint: Int) {
  if not @journey.return_to(checkpoint) { return }

  save()
  cut_to_journey()
}

pub fn start_over() {
  @journey = Journey()
  save()
  cut_to_journey()
}

fn save() { @slot.set(Saved.of(@journey)) }

// Puts the log and the camera wherever the journey now is.
fn cut_to_journey() {
  place_log(if @journey.has_arrived { @ground.length } else { 0.0 })
  @camera = camera_target()
  if @journey.has_arrived { open_checkpoint() }
}

// The camera follows the ground under the log, so that it doesn't bounce with every tumble.
fn camera_target() -> Vector {
  if @journey.phase() == :ended { return Vector(@ground.length + meeting_gap / 2.0, -56.0) }
  if @journey.has_arrived { return Vector(@ground.length, 0.0) }

  x = @attempt.position().x
  Vector(x + look_ahead, 0.75 * min(@ground.level(x), 40.0))
}
