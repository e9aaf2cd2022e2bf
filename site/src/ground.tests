// The dune runs from 240 to 640, the boulder from 688 to 888, and the pool from 936 to 1256.
fn sample() -> Ground {
  Ground([
    Feature { landform: :dune, width: 400.0, height: 60.0 },
    Feature { landform: :boulder, width: 200.0, height: 40.0 },
    Feature { landform: :pool, width: 320.0, height: 50.0 },
  ])
}

test "features are laid out in order, between two level ends" {
  ground = sample()
  expect ground.sites.map(site => site.left) == [240.0, 688.0, 936.0]
  expect ground.length == 1496.0
  expect ground.level(each(-500.0, 0.0, 240.0, 660.0, 1256.0, 1496.0, 9000.0)) == 0.0
}

test "dunes and rocks rise, and pools sink" {
  ground = sample()
  expect ground.level(440.0).is_near(-60.0, 0.001)
  expect ground.level(720.0).is_near(-22.0, 0.001)
  expect ground.level(1096.0).is_near(50.0, 0.001)
  expect ground.is_rock(720.0) and not ground.is_rock(440.0) and not ground.is_rock(1096.0)
}

test "only a pool is wet" {
  ground = sample()
  expect ground.wetness(Vector(1096.0, 30.0), 10.0) == 1.0
  expect ground.wetness(Vector(1096.0, 8.0), 10.0) == 0.5
  expect ground.wetness(Vector(1096.0, -20.0), 10.0) == 0.0
  expect ground.wetness(Vector(100.0, 8.0), 10.0) == 0.0
}

test "level sand pushes a circle straight up, even one that's buried" {
  up = Vector(0.0, -1.0)
  expect sample().overlap(Vector(100.0, -11.0), 10.0) is none
  expect sample().overlap(Vector(100.0, -7.0), 10.0) == Overlap { depth: 3.0, normal: up }
  expect sample().overlap(Vector(100.0, 0.0), 10.0) == Overlap { depth: 10.0, normal: up }
  expect sample().overlap(Vector(100.0, 20.0), 10.0) == Overlap { depth: 30.0, normal: up }
}

test "a slope pushes a circle downhill" {
  climbing = sample().overlap(Vector(340.0, -35.0), 10.0) else panic("it should touch")
  descending = sample().overlap(Vector(540.0, -35.0), 10.0) else panic("it should touch")
  expect climbing.normal.x < -0.4 and descending.normal.x > 0.4
}
