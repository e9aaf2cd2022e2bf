import ./body { body_of }

// A journey that has just woken the last of these parts.
pub fn journey_through(parts: [Part]) -> Journey {
  var journey = Journey()
  for n, part in parts {
    journey.arrive(12 - 2 * n)
    if not journey.wake(part) { panic("that part can't wake") }
  }

  journey
}

test "nothing wakes between checkpoints, and only one part wakes at each" {
  var journey = Journey()
  expect not journey.wake(:arm)
  journey.arrive(3)
  expect journey.wake(:arm)
  expect not journey.wake(:leg)
  expect journey.body() == body_of([:arm])
}

test "a foot is refused before its leg, and the choice stays open" {
  var journey = journey_through([:arm])
  journey.arrive(3)
  expect not journey.wake(:foot)
  expect journey.phase() == :choosing
}

test "the part that wakes decides the way on" {
  expect journey_through([:arm]).stretch().name == "Cobble Strand"
  expect journey_through([:leg]).stretch().name == "Marram Rise"
  expect journey_through([:neck]).stretch().name == "Shrimp Shallows"
}

test "going back reopens the choice, and remembers what was chosen" {
  var journey = journey_through([:leg, :foot, :arm])
  expect journey.return_to(1)
  expect journey.phase() == :choosing and journey.body() == body_of([:leg])
  expect journey.choice_at(1) == :foot
}

test "choosing differently forgets the later checkpoints, and choosing the same doesn't" {
  var journey = journey_through([:leg, :foot, :arm])
  expect journey.return_to(0) and journey.wake(:leg) and journey.has_reached(2)
  expect journey.return_to(0) and journey.wake(:neck)
  expect not journey.return_to(1)
  expect journey.ghosts() == [Body.bare(), body_of([:neck])]
}

test "the seventh stretch ends the journey" {
  var journey = journey_through([:leg, :leg, :foot, :foot, :neck, :head])
  expect journey.phase() == :traveling
  journey.arrive(0)
  expect journey.phase() == :ended and not journey.wake(:arm)
  expect journey.ghosts().map(ghost => ghost.size()) == [0, 1, 2, 3, 4, 5, 6]
}

test "crossing an earlier stretch again changes only its own tumbles" {
  var journey = journey_through([:leg, :foot, :arm])
  expect journey.return_to(0) and journey.wake(:leg)
  journey.arrive(99)
  expect journey.stages.map(stage => stage.tumbles) == [12, 99, 8, none]
}
