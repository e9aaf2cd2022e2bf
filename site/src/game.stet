// The state of the game, and the loop that moves it.
import ./attempt { Attempt }
import ./controls
import ./journey { Journey }
import ./pose { Pose }
import ./vector { Vector }

pub var journey = Journey()
pub var attempt = Attempt(@journey.body())

// The place that the picture is centered on, measured from the start of this stretch.
pub var camera = Vector(look_ahead, 0.0)

pub live ground = @journey.stretch().ground
pub live pose = Pose { ..Pose.of(@attempt.creature, @ground), position: @attempt.position() }

const look_ahead = 110.0

task animate {
  var last_frame = await Window.next_frame()
  loop {
    now = await Window.next_frame()

    // A hidden tab gets no frames, so a long gap counts as a short one.
    advance(min(now - last_frame, 100.0) / 1000.0)
    last_frame = now
  }
}

fn advance(seconds: F64) {
  @attempt.advance(@ground, controls.push, seconds)
  @camera += (camera_target() - @camera) * (1.0 - (-3.5 * seconds).exp())
}

// The camera follows the ground under the log, so that it doesn't bounce with every tumble.
fn camera_target() -> Vector {
  x = @attempt.position().x
  Vector(x + look_ahead, 0.75 * min(@ground.level(x), 40.0))
}
