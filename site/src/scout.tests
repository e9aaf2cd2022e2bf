import ./body { every_body }
import ./creature { Creature }
import ./ground { Feature }
import ./stretch { Stretch, stretches_of_size }

test "every body passes on level sand" {
  for body in every_body() { expect passes_trial(body, Ground([])) }
}

test "no body passes a cliff" {
  cliff = Ground([Feature { landform: :boulder, width: 200.0, height: 3000.0 }])
  for body in every_body() { expect not passes_trial(body, cliff) }
}

test "a stretch that only the hurrying scout finishes in time doesn't pass" {
  long = Ground([Feature { landform: :dune, width: 4000.0, height: 0.0 }])
  expect crosses(Body.bare(), long, 0)
  expect not passes_trial(Body.bare(), long)
}

test "a scout that's stuck for four seconds backs up for one" {
  var scout = Scout(), pushes = List<Push>()
  for _ in 0..601 { pushes.push(scout.push(50.0)) }
  expect pushes[..480].all(push => push == :right)
  expect pushes[480..600].all(push => push == :left)
  expect pushes[600] == :right
}

// A plain model of a scout's run, on a bare creature. It gives each key, and for how many ticks
// it was held.
fn record(stretch: Stretch, pause: Int) -> (List<(Push, Int)>, Creature) {
  var creature = Creature(stretch.body), scout = Scout(), holds = List<(Push, Int)>()
  for now in 0..32 * 120 {
    if creature.position.x >= stretch.ground.length { break }
    push = if now % 480 < 480 - pause { scout.push(creature.position.x) } else { :neither }
    creature.step(stretch.ground, push)
    if holds.is_empty() or holds[holds.size - 1].0 != push { holds.push((push, 0)) }
    holds[holds.size - 1].1 += 1
  }

  (holds, creature)
}

test "on every stretch, a player who waits and then copies a scout's keys ends just where it did" {
  set_time_limit(120s)
  for stretch in stretches_of_size(each(0..=6)) {
    for pause in [0, 80] {
      (holds, scouted) = record(stretch, pause)
      var attempt = Attempt(stretch.body)
      attempt.advance(stretch.ground, :neither, 2.5)

      // Half a tick to spare keeps rounding from moving a tick to the next key.
      attempt.advance(stretch.ground, :right, tick / 2.0)
      for (push, ticks) in holds { attempt.advance(stretch.ground, push, F64(ticks) * tick) }
      expect attempt.has_crossed(stretch.ground) and attempt.creature == scouted
    }
  }
}

// This player sees only the "Stuck?" hint, and can only change keys between frames.
test "on every stretch, holding right and heeding the hint gets across within a minute" {
  set_time_limit(120s)
  for stretch in stretches_of_size(each(0..=6)) {
    for frames_per_second in [10, 60, 144] {
      var attempt = Attempt(stretch.body), backs_up_until = 0
      for frame in 0..60 * frames_per_second {
        if attempt.is_stuck() { backs_up_until = frame + frames_per_second }
        push = if frame < backs_up_until { Push.left } else { Push.right }
        attempt.advance(stretch.ground, push, 1.0 / F64(frames_per_second))
      }

      expect attempt.has_crossed(stretch.ground)
    }
  }
}
