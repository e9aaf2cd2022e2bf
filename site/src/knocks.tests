import ./ground { Feature }

fn lying_at(x: F64, y: F64) -> Pose {
  Pose { position: Vector(x, y), tilt: 0.0, pitch: 0.0, limbs: [] }
}

test "each end of a log knocks when it lands, and not again until it has lifted clear" {
  var knocks = Knocks(), counts = List<Int>()
  for y in [-24.0, -60.0, -24.0, -27.0, -24.0, -40.0, -24.0] {
    counts.push(knocks.listen(lying_at(0.0, y), Ground([])).size)
  }

  expect counts == [0, 0, 2, 0, 0, 0, 2]
}

test "a log that falls in a pool splashes at the surface" {
  pool = Ground([Feature { landform: :pool, width: 400.0, height: 100.0 }])
  var knocks = Knocks()
  _ = knocks.listen(lying_at(440.0, -60.0), pool)
  splash = knocks.listen(lying_at(440.0, 0.0), pool)[0]
  expect splash.surface == :water and splash.place == Vector(420.0, 8.0)
}
