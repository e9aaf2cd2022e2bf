import ./body { bodies_of_size, body_of, every_body }

fn after_holding(body: Body, push: Push, seconds: Int) -> Creature {
  sand = Ground([])
  var creature = Creature(body)
  for _ in 0..seconds * ticks_per_second { creature.step(sand, push) }
  creature
}

test "every body goes the way of the key that's held" {
  for body in every_body() {
    expect after_holding(body, :right, 6).position.x > 300.0
    expect after_holding(body, :left, 6).position.x < -150.0
  }
}

test "no body gets far behind the start" {
  for body in every_body() { expect after_holding(body, :left, 6).position.x > -170.0 }
}

test "every body comes to rest on top of the sand when the keys are let go" {
  sand = Ground([])
  for body in every_body() {
    var creature = after_holding(body, :right, 2)
    for _ in 0..8 * ticks_per_second { creature.step(sand, :neither) }
    expect creature.velocity.length() < 10.0
    expect -100.0 < creature.position.y < -20.0
  }
}

test "a bare log rolls, and neither slides nor spins on the spot" {
  // Its two round ends come to 151, and its whole girth to 231. It skips over part of each flat
  // side, since it bounces.
  log = after_holding(Body.bare(), :right, 20)
  expect 151.0 < log.position.x / (log.tilt / tau) < 231.0
  expect F64(log.tumbles).is_near(log.tilt / tau, 1.0)
}

test "whichever part wakes, the body tumbles no more than it did" {
  for body in bodies_of_size(each(0..6)) {
    tumbles = after_holding(body, :right, 20).tumbles
    expect tumbles > 0
    for part in body.choices() {
      expect after_holding(body.waking(part), :right, 20).tumbles <= tumbles
    }
  }
}

test "every grown body walks, with its trunk clear of the sand" {
  sand = Ground([])
  for body in bodies_of_size(6) {
    var creature = after_holding(body, :right, 1)
    for _ in 0..10 * ticks_per_second {
      creature.step(sand, :right)
      lowest = creature.position.y + 20.0 * creature.trunk_angle().sin().abs() + 24.0
      expect lowest < 0.0
    }

    expect creature.tumbles == 0 and creature.position.x > 1500.0
  }
}

test "a toddler that pauses to steady itself doesn't fall" {
  toddler = body_of([:leg, :leg, :foot, :foot])
  expect after_holding(toddler, :right, 12).tumbles >= 2

  var creature = Creature(toddler)
  for at in 0..12 * ticks_per_second {
    creature.step(Ground([]), if at % 360 < 280 { :right } else { :neither })
  }

  expect creature.tumbles == 0 and creature.position.x > 1000.0
}
