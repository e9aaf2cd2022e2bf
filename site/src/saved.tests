import ./body { body_of }
import ./journey { changed_walker, journey_through }

type Checkpoint = Int where 0 <= it <= 6
type Pieces = Int where 0 <= it <= 3
type Move = arrive(Pieces, u8) | wake(Part) | arrive_and_wake(Part) | return_to(Checkpoint)
type Moves = List<Move> where it.size <= 12

test "any journey comes back just as it was saved" (moves: Moves) {
  set_time_limit(120s)
  var journey = journey_through([:leg, :arm])
  for move in moves {
    match move {
      :arrive(pieces, tumbles) => {
        journey.arrive(Crossing { glass: if journey.at < 3 { 0 } else { pieces }, tumbles })
      }
      :wake(part) => _ = journey.wake(part)
      :arrive_and_wake(part) => {
        journey.arrive(Crossing { tumbles: 1 })
        _ = journey.wake(part)
      }
      :return_to(checkpoint) => _ = journey.return_to(checkpoint)
    }
  }

  expect Saved.of(journey).restore() == journey
}

test "a journey that's partway along an earlier stretch keeps its later checkpoints" {
  var journey = journey_through([:leg, :arm, :hand])
  expect journey.return_to(0) and journey.wake(:leg)
  expect Saved.of(journey).restore() == journey
}

test "a save with a hand before its arm stops at that checkpoint" {
  journey = Saved { parts: [:leg, :hand, :arm], tumbles: [1, 2, 3], at: 3 }.restore()
  expect journey.body() == body_of([:leg]) and journey.phase() == :choosing
}

test "a save can't skip ahead" {
  expect Saved { parts: [:leg], at: 6, has_arrived: each(true, false) }.restore() == Journey()
}

test "a save from before there was glass keeps its tumbles, and has none" {
  text = `{"parts":["leg","leg","foot","foot"],"tumbles":[9,7,5,3],"at":4,"has_arrived":false}`
  journey = json.decode<Saved>(text).restore()
  expect journey.at == 4 and journey.total() == 0
  expect journey.stages.map(stage => stage.best?.tumbles) == [9, 7, 5, 3, none]
}

test "a save with more glass than a stretch has stops at that stretch" {
  saved = Saved { parts: [:leg, :leg, :foot], tumbles: [1, 1, 1, 1], at: 3, has_arrived: true }
  expect Saved { ..saved, glass: [0, 0, 0, 3] }.restore().total() == 3
  expect not Saved { ..saved, glass: [0, 0, 0, 4] }.restore().has_reached(3)
  expect not Saved { ..saved, glass: [0, 0, 1, 3] }.restore().has_reached(2)
}

test "reminders come back through JSON, even those whose parts can't wake now" {
  var journey = changed_walker(1, :neck)
  if each(false, true) { journey.arrive(Crossing { tumbles: 1 }) }
  if each(false, true) { expect journey.return_to(0) }
  restored = json.decode<Saved>(json.encode(Saved.of(journey))).restore()
  expect restored == journey and restored.reminders == [:foot, :foot, :neck, :head]
}

test "a save from before there were reminders has none" {
  text = `{"parts":["leg","arm"],"tumbles":[12,10],"glass":[0,0],"at":2,"has_arrived":false}`
  journey = json.decode<Saved>(text).restore()
  expect journey == journey_through([:leg, :arm]) and journey.reminders == []
}

test "a damaged save's reminders wake nothing, and stay at their own checkpoints or are dropped" {
  saved = Saved { parts: [:leg], tumbles: [1; 7], at: 6, reminders: [:arm; 9] }
  expect saved.restore().body() == body_of([:leg]) and not saved.restore().has_reached(2)
  expect saved.restore().reminders == [:arm; 5]
  expect Saved { ..saved, parts: [:leg, :hand] }.restore().reminders == []
}
