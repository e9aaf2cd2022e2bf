// Which part of the beach the picture shows.
import ./play { Play }
import ./procession { meeting_gap }
import ./vector { Vector, easing }

const look_ahead = 110.0

// The place that the picture is centered on, measured from the start of this stretch.
pub var center = Vector(look_ahead, 0.0)

pub fn follow(play: Play, seconds: F64) {
  @center += (target(play) - @center) * easing(3.5, seconds)
}

pub fn cut_to(play: Play) { @center = target(play) }

// The next stretch starts where one of this length ends, so this keeps the picture still.
pub fn pass_stretch(length: F64) { @center.x -= length }

// It follows the ground under the log, so that it doesn't bounce with every tumble.
fn target(play: Play) -> Vector {
  ground = play.journey.stretch().ground
  if play.journey.phase() == :ended { return Vector(ground.length + meeting_gap / 2.0, -56.0) }
  if play.journey.has_arrived { return Vector(ground.length, 0.0) }

  // It looks back at spilled glass, which would otherwise land off the edge of a phone's screen.
  x = play.attempt.position().x
  lead = if play.attempt.glass.has_spilled_near(x) { -80.0 } else { look_ahead }
  Vector(x + lead, 0.75 * min(ground.level(x), 40.0))
}
