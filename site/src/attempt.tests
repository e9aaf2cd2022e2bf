import ./body { body_of }
import ./ground { Feature }

fn crossing(frames_per_second: F64, frames_of_waiting: Int) -> Creature {
  ground = Ground([Feature { landform: :dune, width: 400.0, height: 50.0 }])
  var attempt = Attempt(body_of([:arm]))
  for _ in 0..frames_of_waiting { attempt.advance(ground, :neither, 1.0 / frames_per_second) }
  while not attempt.has_crossed(ground) { attempt.advance(ground, :right, 1.0 / frames_per_second) }
  attempt.creature
}

test "a crossing is the same at any frame rate, and after any wait" {
  expect crossing(each(20.0, 59.94, 144.0), each(0, 77)) == crossing(60.0, 0)
}

test "pushing at a cliff is being stuck, and standing still isn't" {
  cliff = Ground([Feature { landform: :boulder, width: 200.0, height: 3000.0 }])
  var attempt = Attempt(Body.bare())
  attempt.advance(cliff, :right, 0.5)
  attempt.advance(cliff, :neither, 10.0)
  expect not attempt.is_stuck()
  attempt.advance(cliff, :right, 10.0)
  expect attempt.is_stuck()
}

test "after backing up, a player isn't stuck while they make up the ground" {
  cliff = Ground([Feature { landform: :boulder, width: 200.0, height: 3000.0 }])
  var attempt = Attempt(Body.bare())
  attempt.advance(cliff, :right, 10.0)
  expect attempt.is_stuck()

  attempt.advance(cliff, :left, 1.0)
  for _ in 0..30 {
    attempt.advance(cliff, :right, 0.1)
    expect not attempt.is_stuck()
  }

  attempt.advance(cliff, :right, 10.0)
  expect attempt.is_stuck()
}
