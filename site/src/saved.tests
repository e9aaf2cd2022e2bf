import ./body { body_of }
import ./journey { journey_through }

type Checkpoint = Int where 0 <= it <= 6
type Move = arrive(u8) | wake(Part) | arrive_and_wake(Part) | return_to(Checkpoint)
type Moves = List<Move> where it.size <= 12

test "any journey comes back just as it was saved" (moves: Moves) {
  set_time_limit(120s)
  var journey = journey_through([:leg, :arm])
  for move in moves {
    match move {
      :arrive(tumbles) => journey.arrive(tumbles)
      :wake(part) => _ = journey.wake(part)
      :arrive_and_wake(part) => {
        journey.arrive(1)
        _ = journey.wake(part)
      }
      :return_to(checkpoint) => _ = journey.return_to(checkpoint)
    }
  }

  expect Saved.of(journey).restore() == journey
}

test "a journey that's partway along an earlier stretch keeps its later checkpoints" {
  var journey = journey_through([:leg, :arm, :hand])
  expect journey.return_to(0) and journey.wake(:leg)
  expect Saved.of(journey).restore() == journey
}

test "a save with a hand before its arm stops at that checkpoint" {
  journey = Saved { parts: [:leg, :hand, :arm], tumbles: [1, 2, 3], at: 3 }.restore()
  expect journey.body() == body_of([:leg]) and journey.phase() == :choosing
}

test "a save can't skip ahead" {
  expect Saved { parts: [:leg], at: 6, has_arrived: each(true, false) }.restore() == Journey()
}
