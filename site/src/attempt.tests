import ./body { Part, bodies_of_size, body_of }
import ./ground { Feature }

fn crossing(frames_per_second: F64, frames_of_waiting: Int) -> Creature {
  ground = Ground([Feature { landform: :dune, width: 400.0, height: 50.0 }])
  var attempt = Attempt(body_of([:arm]))
  for _ in 0..frames_of_waiting { attempt.advance(ground, :neither, 1.0 / frames_per_second) }
  while not attempt.has_crossed(ground) { attempt.advance(ground, :right, 1.0 / frames_per_second) }
  attempt.creature
}

test "a crossing is the same at any frame rate, and after any wait" {
  expect crossing(each(20.0, 59.94, 144.0), each(0, 77)) == crossing(60.0, 0)
}

test "pushing at a cliff is being stuck, and standing still isn't" {
  cliff = Ground([Feature { landform: :boulder, width: 200.0, height: 3000.0 }])
  var attempt = Attempt(Body.bare())
  attempt.advance(cliff, :right, 0.5)
  attempt.advance(cliff, :neither, 10.0)
  expect not attempt.is_stuck()
  attempt.advance(cliff, :right, 10.0)
  expect attempt.is_stuck()
}

test "after backing up, a player isn't stuck while they make up the ground" {
  cliff = Ground([Feature { landform: :boulder, width: 200.0, height: 3000.0 }])
  var attempt = Attempt(Body.bare())
  attempt.advance(cliff, :right, 10.0)
  expect attempt.is_stuck()

  attempt.advance(cliff, :left, 1.0)
  for _ in 0..30 {
    attempt.advance(cliff, :right, 0.1)
    expect not attempt.is_stuck()
  }

  attempt.advance(cliff, :right, 10.0)
  expect attempt.is_stuck()
}

// Level sand that no test gets to the end of.
pub const flats = Ground([Feature { landform: :dune, width: 20_000.0, height: 0.0 }])

type Presses = List<(Push, u8)> where it.size <= 12

test "whatever the keys, the warning has been on for half a second when the balance goes" (
  presses: Presses,
) {
  parts = [Part.leg, :leg, :foot, :arm, :neck]
  var attempt = Attempt(body_of(parts[..each(3..=5)]), x: 5000.0), ticks_warned = 0
  for (push, ticks) in presses + List.filled(3, (Push.right, u8(255))) {
    for _ in 0..ticks {
      attempt.advance(flats, push, tick)
      ticks_warned = if attempt.is_warned { ticks_warned + 1 } else { 0 }
      if attempt.creature.strain() >= 1.0 { expect ticks_warned > 60 }
    }
  }
}

test "on level sand, letting go within half a second of a warning prevents the fall" {
  set_time_limit(120s)
  (push, delay) = (each(Push.left, Push.right), each(0.0, 0.25, 0.5))
  for body in bodies_of_size(each(3..=5)) {
    // It's tried from a standing start, and straight after a tumble.
    for tumbles in 0..=1 {
      var attempt = Attempt(body, x: 10_000.0)
      while attempt.creature.tumbles < tumbles { attempt.advance(flats, push, 0.1) }
      for _ in 0..3 {
        while not attempt.is_warned { attempt.advance(flats, push, 0.1) }
        attempt.advance(flats, push, delay)
        while attempt.is_warned { attempt.advance(flats, :neither, 0.1) }
        expect attempt.creature.strain() == 0.0
      }

      attempt.advance(flats, :neither, 2.0)
      expect attempt.creature.tumbles == tumbles
    }
  }
}
