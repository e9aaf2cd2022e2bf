import ./body { body_of, walker }
import ./journey { journey_through }

fn after_crossing(parts: [Part]) -> Play {
  var play = Play(journey_through(parts))
  play.advance(:right, 32.0)
  if not play.arrive() { panic("the log didn't get across") }
  play
}

test "the log arrives once, and only at the end of its stretch" {
  var play = Play(Journey())
  play.advance(:right, 2.0)
  expect not play.arrive()
  play.advance(:right, 30.0)
  expect play.arrive() and not play.arrive()
  expect play.eyed == :arm and play.journey.has_reached(0)
}

test "looking at one card after another tries on only the last" {
  var play = after_crossing([:leg])
  for part in [Part.neck, :leg, :foot] { play.eye(part) }
  expect play.attempt.creature.body == body_of([:leg, :foot])
  expect play.journey.body() == body_of([:leg])
}

test "a part can't be tried on before its limb, between checkpoints or at the end" {
  var play = each(
    after_crossing([:leg]),
    Play(journey_through([:arm])),
    after_crossing([:leg, :leg, :arm, :foot, :neck, :head]),
  )
  before = copy play
  play.eye(:hand)
  expect play == before
}

test "each of the last four stretches begins with three pieces lying, and the others with none" {
  pieces = List.filled_by(7, n => Play(journey_through(walker[..n])).attempt.glass.pieces)
  expect pieces.map(it => it.size) == [0, 0, 0, 3, 3, 3, 3]

  // Windrow is 2,328 long.
  expect pieces[3] == [:lying(120.0), :lying(1164.0), :lying(2208.0)]
}
