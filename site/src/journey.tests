import ./body { body_of }

// A journey that has just woken the last of these parts.
pub fn journey_through(parts: [Part]) -> Journey {
  var journey = Journey()
  for n, part in parts {
    journey.arrive(Crossing { tumbles: 12 - 2 * n })
    if not journey.wake(part) { panic("that part can't wake") }
  }

  journey
}

test "nothing wakes between checkpoints, and only one part wakes at each" {
  var journey = Journey()
  expect not journey.wake(:arm)
  journey.arrive(Crossing { tumbles: 3 })
  expect journey.wake(:arm)
  expect not journey.wake(:leg)
  expect journey.body() == body_of([:arm])
}

test "a foot is refused before its leg, and the choice stays open" {
  var journey = journey_through([:arm])
  journey.arrive(Crossing { tumbles: 3 })
  expect not journey.wake(:foot)
  expect journey.phase() == :choosing
}

test "the part that wakes decides the way on" {
  expect journey_through([:arm]).stretch().name == "Cobble Strand"
  expect journey_through([:leg]).stretch().name == "Marram Rise"
  expect journey_through([:neck]).stretch().name == "Shrimp Shallows"
}

test "going back reopens the choice, and remembers what was chosen" {
  var journey = journey_through([:leg, :foot, :arm])
  expect journey.return_to(1)
  expect journey.phase() == :choosing and journey.body() == body_of([:leg])
  expect journey.choice_at(1) == :foot
}

test "choosing differently forgets the later checkpoints, and choosing the same doesn't" {
  var journey = journey_through([:leg, :foot, :arm])
  expect journey.return_to(0) and journey.wake(:leg) and journey.has_reached(2)
  expect journey.return_to(0) and journey.wake(:neck)
  expect not journey.return_to(1)
  expect journey.ghosts() == [Body.bare(), body_of([:neck])]
}

test "the seventh stretch ends the journey" {
  var journey = journey_through([:leg, :leg, :foot, :foot, :neck, :head])
  expect journey.phase() == :traveling
  journey.arrive(Crossing { tumbles: 0 })
  expect journey.phase() == :ended and not journey.wake(:arm)
  expect journey.ghosts().map(ghost => ghost.size()) == [0, 1, 2, 3, 4, 5, 6]
}

test "crossing an earlier stretch again changes only its own tumbles, and only to fewer" {
  var journey = journey_through([:leg, :foot, :arm])
  for (tumbles, kept) in [(99, 10), (4, 4)] {
    expect journey.return_to(0) and journey.wake(:leg)
    journey.arrive(Crossing { tumbles })
    expect journey.stages.map(stage => stage.best?.tumbles) == [12, Size(kept), 8, none]
  }
}

test "a stretch keeps the crossing with the most glass, and then the fewest tumbles" {
  var journey = journey_through([:leg, :leg, :foot]), kept = List<(Int, Size?)>()
  for (glass, tumbles) in [(2, 1), (1, 0), (3, 4), (3, 2), (3, 3)] {
    journey.arrive(Crossing { glass, tumbles })
    kept.push((journey.total(), journey.stages[3].best?.tumbles))
    expect journey.return_to(2) and journey.wake(:foot)
  }

  expect kept == [(2, 1), (2, 1), (3, 4), (3, 2), (3, 2)]
}

// A journey at its ending, with this much glass from each of the last four stretches.
pub fn finished(parts: [Part], earned: [Size]) -> Journey {
  var journey = journey_through(parts[..3])
  for n, glass in earned {
    journey.arrive(Crossing { glass, tumbles: 3 - n })
    if n < 3 and not journey.wake(parts[3 + n]) { panic("that part can't wake") }
  }

  journey
}

test "choosing the same keeps the later bests, and choosing differently forgets them" {
  var journey = finished([:leg, :leg, :foot, :foot, :neck, :head], [3, 1, 2, 3])
  expect journey.total() == 9
  expect journey.return_to(4) and journey.total() == 9
  expect journey.wake(:neck) and journey.total() == 9
  expect journey.return_to(4) and journey.wake(:arm) and journey.total() == 4
}
