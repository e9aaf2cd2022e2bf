// Notices when some part of the creature lands on something, for a puff of sand and a note.
import ./creature { trunk_radius }
import ./ground { Ground, water_level }
import ./pose { Pose }
import ./vector { Vector }

pub type Surface = sand | rock | water

// Voices 0 and 1 are the ends of the trunk, and each limb has one after those.
pub data Knock { key id: Int, voice: Int, surface: Surface, place: Vector }

pub type Knocks {
  pub readonly recent: List<Knock> = [],
  touching: List<Bool> = [],
  next_id: Int = 0,
}

const most_kept = 12

pub fn Knocks.new() -> Knocks { Knocks {} }

// Returns the knocks that are new in this frame.
pub fn Knocks.listen(edit self, pose: Pose, ground: Ground) -> List<Knock> {
  var heard = List<Knock>(), touching = List<Bool>()
  for voice, (center, radius) in extremities(pose) {
    // A part has to lift well clear before it can knock again, so that one that scrapes is quiet.
    was_touching = @touching.get(voice) else true
    touch = surface_at(ground, center, radius + (if was_touching { 7.0 } else { 1.0 }))
    touching.push(touch is not none)
    if not was_touching and touch is some(surface) {
      y = if surface == :water { water_level } else { ground.level(center.x) }
      heard.push(Knock { id: @next_id, voice, surface, place: Vector(center.x, y) })
      @next_id += 1
    }
  }

  @touching = touching
  @recent.extend(heard)
  @recent.retain(knock => knock.id >= @next_id - most_kept)
  heard
}

fn extremities(pose: Pose) -> List<(Vector, F64)> {
  half = Vector.toward(pose.tilt + pose.pitch) * 20.0
  [(pose.position - half, trunk_radius), (pose.position + half, trunk_radius)]
    + pose.limbs.map(it => (pose.position + it.tip.turned(pose.tilt), it.limb.tip_radius()))
}

fn surface_at(ground: Ground, center: Vector, radius: F64) -> Surface? {
  if ground.wetness(center, radius) > 0.0 { return :water }
  if ground.overlap(center, radius) is none { return none }
  if ground.is_rock(center.x) { :rock } else { :sand }
}
