import ./attempt { Attempt, flats }
import ./body { Part, bodies_of_size, body_of }
import ./creature { Push, tick }
import ./ground { Feature }
import ./stretch { Stretch, stretches_of_size }

fn hold_until_it_tumbles(edit attempt: Attempt, push: Push) {
  while attempt.creature.tumbles == 0 { attempt.advance(flats, push, tick) }
}

fn lying(attempt: Attempt) -> List<F64> {
  attempt.glass.pieces.filter_map(piece => if piece is :lying(x) { some(x) } else { none })
}

fn is_any_falling(attempt: Attempt) -> Bool { attempt.glass.pieces.any(it => it is :falling(_)) }

// Goes back for spilled glass, and lets go at each warning.
fn fetch(edit attempt: Attempt, ground: Ground, wanted: Int) {
  for _ in 0..200 {
    if attempt.glass.carried() == wanted { return }
    attempt.advance(ground, if attempt.is_warned { :neither } else { :left }, 0.1)
  }
}

test "a tumble spills two pieces to the log's left, and going back picks them up" {
  var attempt = Attempt(body_of([:leg, :leg, :foot]), places: [60.0, 120.0, 2000.0])
  attempt.advance(flats, :right, 1.8)
  expect attempt.glass.carried() == 2

  hold_until_it_tumbles(edit attempt, :right)
  expect attempt.glass.pieces == [:falling(0), :falling(0), :lying(2000.0)]
  while lying(attempt).size < 3 { attempt.advance(flats, :neither, tick) }
  x = attempt.creature.position.x
  expect lying(attempt) == [x - 70.0, x - 94.0, 2000.0]

  fetch(edit attempt, flats, 2)
  expect attempt.glass.pieces == [:carried, :carried, :lying(2000.0)]
}

fn kept_and_spilled(parts: [Part]) -> (Int, Int) {
  var attempt = Attempt(body_of(parts), places: [50.0, 60.0, 70.0])
  hold_until_it_tumbles(edit attempt, :right)
  (attempt.glass.carried(), attempt.glass.pieces.count(piece => piece is :falling(_)))
}

test "each hand holds on to one piece, and an arm to none" {
  expect kept_and_spilled([:arm, :hand, :leg]) == (1, 2)
  expect kept_and_spilled([:arm, :hand, :arm, :hand]) == (2, 1)
  expect kept_and_spilled([:arm, :arm, :leg]) == (0, 3)
}

test "a log that tumbles to the left spills to its left too" {
  for body in bodies_of_size(each(3..=5)) {
    var attempt = Attempt(body, x: 5000.0, places: [4990.0, 5000.0, 5010.0])
    hold_until_it_tumbles(edit attempt, :left)
    while lying(attempt).is_empty() { attempt.advance(flats, :left, tick) }
    expect lying(attempt).all(x => 69.0 < attempt.creature.position.x - x < 119.0)
  }
}

test "glass that's spilled where the beach ends can be picked up again" {
  body = body_of([:leg, :leg, :foot])
  var trial = Attempt(body, x: 5000.0)
  hold_until_it_tumbles(edit trial, :left)
  x = 5000.0 - trial.creature.position.x - 155.0

  var attempt = Attempt(body, x: x, places: [x, x, x])
  hold_until_it_tumbles(edit attempt, :left)
  expect attempt.creature.position.x < -150.0 and attempt.glass.carried() == 0
  fetch(edit attempt, flats, 3)
  expect attempt.glass.carried() == 3
}

test "a piece is picked up by passing high over it, or by a limb that touches it" {
  var glass = Glass([-44.0, 44.0, 45.0])
  glass.step(Creature(body_of([:neck])), flats)
  expect glass.pieces == [:carried, :carried, :lying(45.0)]

  // This body's leg steps well behind its trunk, and so comes down on some pieces but not others.
  distances = List.filled_by(10, n => {
    place = 800.0 + 10.0 * F64(n)
    var attempt = Attempt(body_of([:arm, :leg, :arm, :foot]), x: 1000.0, places: [place])
    while attempt.glass.carried() == 0 { attempt.advance(flats, :left, tick) }
    attempt.creature.position.x - place
  })

  expect distances.any(it => it > 60.0) and distances.any(it => it <= 44.0)
}

test "glass floats on a pool, and lies on top of a dune" {
  pool = Ground([Feature { landform: :pool, width: 400.0, height: 100.0 }])
  dune = Ground([Feature { landform: :dune, width: 400.0, height: 100.0 }])
  expect resting_place(pool, 440.0).y == 1.0 and resting_place(dune, 440.0).y == -107.0
}

type Presses = List<(Push, u8)> where it.size <= 12

test "a body moves the same with glass as without" (presses: Presses) {
  set_time_limit(120s)
  ground = Ground([Feature { landform: :dune, width: 400.0, height: 60.0 }])
  body = body_of([:arm, :hand, :leg])
  var laden = Attempt(body, places: [0.0, 100.0, 400.0]), bare = Attempt(body)
  for (push, ticks) in presses {
    laden.advance(ground, push, F64(ticks) * tick)
    bare.advance(ground, push, F64(ticks) * tick)
    expect laden.creature == bare.creature
  }
}

// For each tumble of a player who never heeds the gauge, that moment with three pieces spilling.
fn spills_along(stretch: Stretch) -> List<Attempt> {
  var hurrying = Attempt(stretch.body), spills = List<Attempt>()
  for _ in 0..32 * ticks_per_second {
    before = copy hurrying.creature
    hurrying.advance(stretch.ground, :right, tick)
    if hurrying.creature.tumbles == before.tumbles { continue }

    var laden = Attempt(stretch.body, places: List.filled(3, before.position.x))
    laden.creature = before
    laden.advance(stretch.ground, :right, tick)
    spills.push(laden)
  }

  spills
}

test "all along every stretch, spilled glass lands just to the left, and can be fetched" {
  set_time_limit(120s)
  push = each(Push.all)
  var lost = List<(Text, F64)>()
  for stretch in stretches_of_size(each(3..=5)) {
    for spill in spills_along(stretch) {
      var attempt = copy spill
      expect attempt.glass.carried() == stretch.body.hands
      while is_any_falling(attempt) and not attempt.has_crossed(stretch.ground) {
        earlier = lying(attempt)
        attempt.advance(stretch.ground, push, tick)
        x = attempt.creature.position.x
        expect lying(attempt).all(it => earlier.has(it) or x - 119.0 < it < x)
      }

      fetch(edit attempt, stretch.ground, 3)
      is_over = attempt.glass.carried() == 3 or attempt.has_crossed(stretch.ground)
      if not is_over { lost.push((stretch.name, spill.creature.position.x)) }
    }
  }

  expect lost == []
}
