import ./body { every_body }
import ./ground { Feature }

test "every body passes on level sand" {
  for body in every_body() { expect passes_trial(body, Ground([])) }
}

test "no body passes a cliff" {
  cliff = Ground([Feature { landform: :boulder, width: 200.0, height: 3000.0 }])
  for body in every_body() { expect not passes_trial(body, cliff) }
}

test "a stretch that only the hurrying scout finishes in time doesn't pass" {
  long = Ground([Feature { landform: :dune, width: 4000.0, height: 0.0 }])
  expect crosses(Body.bare(), long, 0)
  expect not passes_trial(Body.bare(), long)
}

test "a scout that's stuck for four seconds backs up for one" {
  var scout = Scout(), pushes = List<Push>()
  for _ in 0..601 { pushes.push(scout.push(50.0)) }
  expect pushes[..480].all(push => push == :right)
  expect pushes[480..600].all(push => push == :left)
  expect pushes[600] == :right
}
