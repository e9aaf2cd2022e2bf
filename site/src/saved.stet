// What's kept of a journey between visits. It's only the choices, which are played through the
// rules again, so a damaged save can't make a body or a stretch that the rules wouldn't.
import json { Json }
import ./body { Part }
import ./glass { offered_on }
import ./journey { Crossing, Journey, Stage }

part proofs/saved

pub data Saved {
  parts: List<Part> = [],
  tumbles: List<Size> = [],
  glass: List<Size> = [],
  at: Size = 0,
  has_arrived: Bool = false,
  reminders: List<Part> = [],
}

pub Saved is Json

// A save from before there was glass has tumbles alone.
fn Saved.best(self, n: Int) -> Crossing? {
  Crossing { glass: @glass.get(n) else 0, tumbles: try @tumbles.get(n) }
}

// Whether this has that journey's choices and best crossings, and no others.
spec fn Saved.has_stages_of(self, journey: Journey) -> Bool {
  @parts.size == journey.stages.size - 1
    and @tumbles.size <= journey.stages.size
    and (every n in 0..@parts.size { journey.stages[n + 1].woke == @parts[n] })
    and every n in 0..journey.stages.size { journey.stages[n].best == @best(n) }
}

spec fn Saved.describes(self, journey: Journey) -> Bool {
  @has_stages_of(journey)
    and @at == journey.at
    and @has_arrived == journey.has_arrived
    and @reminders == journey.reminders
}

pub fn Saved.of(journey: Journey) -> Saved {
  claim result.describes(journey)

  proof bests_line_up(journey.stages)
  bests = journey.stages.filter_map(stage => stage.best)
  Saved {
    parts: journey.parts_woken(),
    tumbles: bests.map(best => best.tumbles),
    glass: bests.map(best => best.glass),
    at: journey.at,
    has_arrived: journey.has_arrived,
    reminders: journey.reminders,
  }
}

// This goes as far as the rules allow, and drops the rest.
pub fn Saved.restore(self) -> Journey {
  claim every original: Journey {
    if @describes(original) { @describes(result) }
  }

  // Even in a damaged save, only its choices wake parts, and only its crossings reach or earn.
  claim result.stages.size - 1 <= @parts.size
  claim every n in 1..result.stages.size { result.stages[n].woke == @parts[n - 1] }
  claim every n in 0..result.stages.size {
    result.stages[n].best is none or result.stages[n].best == @best(n)
  }

  var journey = @replay()

  // Reminders follow on from the last choice, so without it they'd be at the wrong checkpoints.
  if journey.stages.size - 1 == @parts.size { journey.remember(@reminders) }
  if @has_arrived {
    _ = journey.return_to(@at)
  } else if journey.choice_at(@at - 1) is some(part) {
    _ = journey.return_to(@at - 1) and journey.wake(part)
  }

  journey
}

fn Saved.replay(self) -> Journey {
  claim result.at == result.stages.size - 1
  claim result.stages.size - 1 <= @parts.size
  claim every n in 1..result.stages.size { result.stages[n].woke == @parts[n - 1] }
  claim every n in 0..result.stages.size {
    result.stages[n].best is none or result.stages[n].best == @best(n)
  }

  claim every original: Journey {
    if @has_stages_of(original) { @has_stages_of(result) }
  }

  var journey = Journey()
  for n in 0..@tumbles.size {
    invariant journey.at == n and journey.stages.size == n + 1 and not journey.has_arrived
    invariant journey.stages[n].best is none and n <= @parts.size
    invariant every k in 0..n { journey.stages[k + 1].woke == @parts[k] }
    invariant every k in 0..n { journey.stages[k].best == @best(k) }
    invariant every original: Journey {
      if @has_stages_of(original) { journey.body() == original.stages[n].body() }
    }

    best = @best(n) else break
    if best.glass > offered_on(n) { break }
    journey.arrive(best)
    if not journey.wake(@parts.get(n) else break) { break }
  }

  journey
}

pub proof fn a_journey_comes_back_as_it_was_saved(journey: Journey) {
  claim if Saved.of(journey).restore() returns restored { identical(restored, journey) }

  if Saved.of(journey).restore() returns restored {
    a_save_describes_one_journey(Saved.of(journey), restored, journey)
  }
}
