import ./body { Part, bodies_of_size, body_of, every_body }
import ./gait { LimbKind }
import ./ground { Feature }

fn after_holding(body: Body, push: Push, seconds: Int) -> Creature {
  sand = Ground([])
  var creature = Creature(body)
  for _ in 0..seconds * ticks_per_second { creature.step(sand, push) }
  creature
}

test "every body goes the way of the key that's held" {
  for body in every_body() {
    expect after_holding(body, :right, 6).position.x > 300.0
    expect after_holding(body, :left, 6).position.x < -150.0
  }
}

test "no body gets far behind the start" {
  for body in every_body() { expect after_holding(body, :left, 6).position.x > -170.0 }
}

test "every body comes to rest on top of the sand when the keys are let go" {
  sand = Ground([])
  for body in every_body() {
    var creature = after_holding(body, :right, 2)
    for _ in 0..8 * ticks_per_second { creature.step(sand, :neither) }
    expect creature.velocity.length() < 10.0
    expect -100.0 < creature.position.y < -20.0
  }
}

test "a bare log rolls, and neither slides nor spins on the spot" {
  // Its two round ends come to 151, and its whole girth to 231. It skips over part of each flat
  // side, since it bounces.
  log = after_holding(Body.bare(), :right, 20)
  expect 151.0 < log.position.x / (log.tilt / tau) < 231.0
  expect F64(log.tumbles).is_near(log.tilt / tau, 1.0)
}

test "whichever part wakes, the body tumbles no more than it did" {
  for body in bodies_of_size(each(0..6)) {
    tumbles = after_holding(body, :right, 20).tumbles
    expect tumbles > 0
    for part in body.choices() {
      expect after_holding(body.waking(part), :right, 20).tumbles <= tumbles
    }
  }
}

test "every grown body walks, with its trunk clear of the sand" {
  sand = Ground([])
  for body in bodies_of_size(6) {
    var creature = after_holding(body, :right, 1)
    for _ in 0..10 * ticks_per_second {
      creature.step(sand, :right)
      lowest = creature.position.y + 20.0 * creature.trunk_angle().sin().abs() + 24.0
      expect lowest < 0.0
    }

    expect creature.tumbles == 0 and creature.position.x > 1500.0
  }
}

test "a toddler that pauses to steady itself doesn't fall" {
  toddler = body_of([:leg, :leg, :foot, :foot])
  expect after_holding(toddler, :right, 12).tumbles >= 2

  var creature = Creature(toddler)
  for at in 0..12 * ticks_per_second {
    creature.step(Ground([]), if at % 360 < 280 { :right } else { :neither })
  }

  expect creature.tumbles == 0 and creature.position.x > 1000.0
}

test "every limb of every body paddles while either key is held, and stops when it's let go" {
  sand = Ground([])
  push = each(Push.left, Push.right)
  for body in every_body() {
    for limb in Gait.of(body).limbs {
      hanging = Creature(body).tip_of(limb)
      sideways = Vector.toward(limb.rest).quarter_turn()
      var creature = Creature(body), sweeps = List<F64>()
      for _ in 0..2 * ticks_per_second {
        creature.step(sand, push)
        sweeps.push((creature.tip_of(limb) - hanging).dot(sideways))
      }

      expect sweeps.any(it => it > 7.0) and sweeps.any(it => it < -7.0)
      for _ in 0..ticks_per_second { creature.step(sand, :neither) }
      expect (creature.tip_of(limb) - hanging).length() < 0.1
    }
  }
}

table limb_for(part: Part) -> LimbKind {
  :arm or :hand  => :arm
  :leg or :foot  => :leg
  :neck or :head => :neck
}

// A creature that has just woken this part, and a twin that lacks only the part. They have the same
// stance and balance, so any difference between them is the part's own doing. A missing limb is
// held still inside the trunk, since removing it would change the speed of the others' stroke.
fn with_and_without(earlier: Body, part: Part) -> (Creature, Creature) {
  creature = Creature(earlier.waking(part))
  var twin = creature
  for edit limb in twin.gait.limbs {
    if limb.kind != limb_for(part) or limb.is_far != (earlier.count(part) == 1) { continue }
    if part is :hand | :foot | :head {
      limb.is_whole = false
    } else {
      limb.swing = 0.0
      limb.root = Vector.toward(limb.rest) * (-0.8 * limb.kind.length)
    }
  }

  (creature, twin)
}

// At `drop_x`, one of these is deep water and the other is a long, steep climb.
const lagoon = Ground([Feature { landform: :pool, width: 20_000.0, height: 500.0 }])
const hillside = Ground([Feature { landform: :dune, width: 40_000.0, height: 8000.0 }])
const drop_x = 10_000.0

// The creature at each tick, after it's dropped with the right key held.
fn dropped(
  take creature: Creature,
  ground: Ground,
  seconds: Int,
  tilt: F64 = 0.0,
) -> List<Creature> {
  creature.position = Vector(drop_x, min(ground.level(drop_x), 0.0) - hover_height)
  creature.tilt = tilt
  var states = List<Creature>()
  for _ in 0..seconds * ticks_per_second {
    creature.step(ground, :right)
    states.push(creature)
  }

  states
}

fn distance(creature: Creature, ground: Ground) -> F64 {
  states = dropped(creature, ground, 20)
  states[states.size - 1].position.x - drop_x
}

// The most that the part changes the body's tilt, in a few falls on sand and into water.
fn effect_on_tumbling(earlier: Body, part: Part) -> F64 {
  (creature, twin) = with_and_without(earlier, part)
  var most = 0.0
  for ground in [Ground([]), lagoon] {
    for tilt in [0.25 * tau, 0.5 * tau, 0.75 * tau] {
      without = dropped(twin, ground, 3, tilt: tilt)
      for now, state in dropped(creature, ground, 3, tilt: tilt) {
        most = max(most, (state.tilt - without[now].tilt).abs())
      }
    }
  }

  most
}

test "whichever part wakes on whichever body, the part itself changes how it tumbles" {
  set_time_limit(120s)
  one_degree = tau / 360.0
  for body in bodies_of_size(each(0..6)) {
    for part in body.choices() { expect effect_on_tumbling(body, part) > one_degree }
  }
}

// The smallest body that can wake this part.
fn just_before(part: Part) -> Body {
  every_body().first_where(body => body.can_wake(part)) else panic("every part can wake")
}

test "each kind of part makes the log swim farther" {
  part = each(Part.all)
  (creature, twin) = with_and_without(just_before(part), part)
  expect distance(creature, lagoon) > distance(twin, lagoon) + 100.0
}

test "a hand or a foot climbs farther than a stump" {
  part = each(Part.hand, Part.foot)
  (creature, twin) = with_and_without(just_before(part), part)
  expect distance(creature, hillside) > distance(twin, hillside) + 200.0
}

fn mean_height(creature: Creature) -> F64 {
  states = dropped(creature, Ground([]), 20)
  states.sum(it => -it.position.y) / F64(states.size)
}

test "a neck vaults a rolling log into the air" {
  (creature, twin) = with_and_without(Body.bare(), :neck)
  expect mean_height(creature) > mean_height(twin) + 5.0
}

test "a head breaks a fall where a bare neck doesn't reach the sand" {
  (creature, twin) = with_and_without(body_of([:neck]), :head)
  var pair = [creature, twin]
  for edit falling in pair {
    // It's upside down, with the end of its neck 10 above the sand.
    falling.tilt = tau / 2.0
    falling.position.y = falling.tip_of(falling.gait.limbs[0]).y - 10.0
    falling.step(Ground([]), :neither)
  }

  expect pair[1].velocity.y == gravity * tick
  expect pair[0].velocity.y < gravity * tick
}
