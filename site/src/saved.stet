// What's kept of a journey between visits. It's only the choices, which are played through the
// rules again, so a damaged save can't make a body or a stretch that the rules wouldn't.
import json { Json }
import ./body { Part }
import ./journey { Journey }

pub data Saved {
  parts: List<Part> = [],
  tumbles: List<Size> = [],
  at: Size = 0,
  has_arrived: Bool = false,
}

pub Saved is Json

pub fn Saved.of(journey: Journey) -> Saved {
  Saved {
    parts: journey.stages.filter_map(stage => stage.woke),
    tumbles: journey.stages.filter_map(stage => stage.tumbles),
    at: journey.at,
    has_arrived: journey.has_arrived,
  }
}

// This goes as far as the rules allow, and drops the rest.
pub fn Saved.restore(self) -> Journey {
  var journey = Journey()
  for n, tumbles in @tumbles {
    journey.arrive(tumbles)
    if not journey.wake(@parts.get(n) else break) { break }
  }

  if @has_arrived {
    _ = journey.return_to(@at)
  } else if journey.choice_at(@at - 1) is some(part) {
    _ = journey.return_to(@at - 1) and journey.wake(part)
  }

  journey
}
