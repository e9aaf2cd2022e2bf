import ./body { body_of, walker }

// A journey that has just woken the last of these parts.
pub fn journey_through(parts: [Part]) -> Journey {
  var journey = Journey()
  for n, part in parts {
    journey.arrive(Crossing { tumbles: 12 - 2 * n })
    if not journey.wake(part) { panic("that part can't wake") }
  }

  journey
}

test "nothing wakes between checkpoints, and only one part wakes at each" {
  var journey = Journey()
  expect not journey.wake(:arm)
  journey.arrive(Crossing { tumbles: 3 })
  expect journey.wake(:arm)
  expect not journey.wake(:leg)
  expect journey.body() == body_of([:arm])
}

test "a foot is refused before its leg, and the choice stays open" {
  var journey = journey_through([:arm])
  journey.arrive(Crossing { tumbles: 3 })
  expect not journey.wake(:foot)
  expect journey.phase() == :choosing
}

test "the part that wakes decides the way on" {
  expect journey_through([:arm]).stretch().name == "Cobble Strand"
  expect journey_through([:leg]).stretch().name == "Marram Rise"
  expect journey_through([:neck]).stretch().name == "Shrimp Shallows"
}

test "going back reopens the choice, and remembers what was chosen" {
  var journey = journey_through([:leg, :foot, :arm])
  expect journey.return_to(1)
  expect journey.phase() == :choosing and journey.body() == body_of([:leg])
  expect journey.choice_at(1) == :foot
}

test "choosing differently forgets the later checkpoints, and choosing the same doesn't" {
  var journey = journey_through([:leg, :foot, :arm])
  expect journey.return_to(0) and journey.wake(:leg) and journey.has_reached(2)
  expect journey.return_to(0) and journey.wake(:neck)
  expect not journey.return_to(1)
  expect journey.ghosts() == [Body.bare(), body_of([:neck])]
}

test "the seventh stretch ends the journey" {
  var journey = journey_through(walker)
  expect journey.phase() == :traveling
  journey.arrive(Crossing { tumbles: 0 })
  expect journey.phase() == :ended and not journey.wake(:arm)
  expect journey.ghosts().map(ghost => ghost.size()) == [0, 1, 2, 3, 4, 5, 6]
}

test "crossing an earlier stretch again changes only its own tumbles, and only to fewer" {
  var journey = journey_through([:leg, :foot, :arm])
  for (tumbles, kept) in [(99, 10), (4, 4)] {
    expect journey.return_to(0) and journey.wake(:leg)
    journey.arrive(Crossing { tumbles })
    expect journey.stages.map(stage => stage.best?.tumbles) == [12, Size(kept), 8, none]
  }
}

test "a stretch keeps the crossing with the most glass, and then the fewest tumbles" {
  var journey = journey_through([:leg, :leg, :foot]), kept = List<(Int, Size?)>()
  for (glass, tumbles) in [(2, 1), (1, 0), (3, 4), (3, 2), (3, 3)] {
    journey.arrive(Crossing { glass, tumbles })
    kept.push((journey.total(), journey.stages[3].best?.tumbles))
    expect journey.return_to(2) and journey.wake(:foot)
  }

  expect kept == [(2, 1), (2, 1), (3, 4), (3, 2), (3, 2)]
}

// A journey at its ending, with this much glass from each of the last four stretches.
pub fn finished(parts: [Part], earned: [Size]) -> Journey {
  var journey = journey_through(parts[..3])
  for n, glass in earned {
    journey.arrive(Crossing { glass, tumbles: 3 - n })
    if n < 3 and not journey.wake(parts[3 + n]) { panic("that part can't wake") }
  }

  journey
}

// Its total is 9.
pub fn finished_walker() -> Journey { finished(walker, [3, 1, 2, 3]) }

test "choosing the same keeps the later bests, and choosing differently forgets them" {
  var journey = finished_walker()
  expect journey.total() == 9
  expect journey.return_to(4) and journey.total() == 9
  expect journey.wake(:neck) and journey.total() == 9
  expect journey.return_to(4) and journey.wake(:arm) and journey.total() == 4
}

// The walker's finished journey, once another part has woken at this checkpoint.
pub fn changed_walker(checkpoint: Int, part: Part) -> Journey {
  var journey = finished_walker()
  if not (journey.return_to(checkpoint) and journey.wake(part)) { panic("that part can't wake") }
  journey
}

fn reminders_of(journey: Journey) -> List<Part?> { List.filled_by(6, n => journey.reminder_at(n)) }

test "choosing differently leaves the later choices as reminders, which reach and earn nothing" {
  journey = changed_walker(3, :arm)
  expect reminders_of(journey) == [none, none, none, none, :neck, :head]
  expect journey.body() == body_of([:leg, :leg, :foot, :arm]) and journey.total() == 3
  expect not journey.has_reached(4) and not journey.has_reached(5)
}

test "a second change remembers the newest choices, and the reminders beyond them" {
  var journey = changed_walker(3, :arm)
  expect journey.return_to(2) and journey.wake(:arm)
  expect reminders_of(journey) == [none, none, none, :arm, :neck, :head]
}

type Turn { checkpoint: Int where 0 <= it <= 9, card: u8 }
type Turns = List<Turn> where it.size <= 6

test "each checkpoint with no choice remembers the part that last woke there" (turns: Turns) {
  set_time_limit(120s)
  var journey = journey_through([:leg, :arm, :foot, :neck])
  var last_woke: List<Part?> = [:leg, :arm, :foot, :neck, none, none]
  for turn in turns {
    // Where the checkpoint can't be gone back to, the journey goes on to the next.
    if not journey.return_to(turn.checkpoint) { journey.arrive(Crossing { tumbles: 1 }) }
    if journey.phase() == :ended { continue }

    cards = journey.body().choices()
    part = cards[turn.card % cards.size]
    last_woke[journey.at] = part
    expect journey.wake(part)
    for n in 0..6 {
      has_choice = n < journey.stages.size - 1
      expect journey.reminder_at(n) == if has_choice { none } else { last_woke[n] }
    }
  }
}

test "following the reminders passes over one that can't wake, until there's room for it" {
  var journey = changed_walker(0, :arm)
  expect List.filled_by(7, n => journey.foresee(n)) == [
    none,
    (:leg, body_of([:arm, :leg])),
    (:foot, body_of([:arm, :leg, :foot])),
    none,
    (:neck, body_of([:arm, :leg, :foot, :neck])),
    (:head, body_of([:arm, :leg, :foot, :neck, :head])),
    none,
  ]

  for _ in 0..2 {
    journey.arrive(Crossing { tumbles: 1 })
    expect journey.wake(:leg)
  }

  expect journey.foresee(3) == (:foot, body_of([:arm, :leg, :leg, :foot]))
}

test "a checkpoint is marked by its choice, or else by a reminder that could wake" {
  var journey = changed_walker(0, :arm)
  expect List.filled_by(7, n => journey.mark_at(n)?.kind)
    == [:choice, :reminder, :reminder, none, :reminder, :reminder, none]
  expect journey.marked_card() is none

  journey.arrive(Crossing { tumbles: 1 })
  expect journey.marked_card() == Mark { kind: :reminder, part: :leg, body: body_of([:arm, :leg]) }
  expect journey.return_to(0)
  expect journey.marked_card() == Mark { kind: :choice, part: :arm, body: body_of([:arm]) }
}
