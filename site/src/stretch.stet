// Picks the next stretch of beach from terrain that's tested for the body that will cross it.
import ./body { Body }
import ./ground { Feature, Ground }
import ./routes { Way, route_for }
import ./scout { can_be_crossed, passes_trial }

pub type Stretch { pub readonly name: Text, pub readonly body: Body, pub readonly ground: Ground }
  // There's no such thing as a stretch that its body hasn't crossed.
  claim passes_trial(@body, @ground)
  // Whatever becomes of the trial, a player is never given a stretch that no keys get across.
  claim can_be_crossed(@body, @ground)

const steepnesses = [1.0, 0.85, 0.7, 0.55, 0.4, 0.25]

// Takes the steepest version of the route that passes.
pub fn Stretch.pick(body: Body, way: Way) -> Stretch {
  claim result.body == body

  route = route_for(body.size(), way)
  for steepness in steepnesses {
    ground = Ground(route.features.map(it => Feature { ..it, height: it.height * steepness }))
    if passes_trial(body, ground) { return Stretch { name: route.name, body, ground } }
  }

  // The tests try every choice that a player can make, and none gets this far.
  panic("no version of the route passed its trial")
}
