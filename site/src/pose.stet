// Where to draw each joint of a creature. The physics only knows the ends of its limbs.
import ./body { Body }
import ./creature { Creature }
import ./gait { Limb, LimbKind, are_limbs_of }
import ./ground { Ground }
import ./vector { Vector }

// Joints are measured from the middle of the trunk, before the tilt of the whole body.
pub data Pose { position: Vector, tilt: F64, pitch: F64, limbs: List<PosedLimb> }
pub data PosedLimb { limb: Limb, root: Vector, joint: Vector, tip: Vector }

pub spec fn Pose.shows(self, body: Body) -> Bool { are_limbs_of(@limbs.map(it => it.limb), body) }

pub fn Pose.of(creature: Creature, ground: Ground) -> Pose {
  claim result.shows(creature.body)

  Pose {
    position: creature.position,
    tilt: creature.tilt,
    pitch: creature.gait.stance.pitch,
    limbs: creature.gait.limbs.map(limb => pose_limb(creature, limb, ground)),
  }
}

// The body at rest, with the middle of its trunk at the origin.
pub fn Pose.portrait(body: Body) -> Pose {
  claim result.shows(body)

  Pose { ..Pose.of(Creature(body), Ground([])), position: Vector {} }
}

// A limb is drawn from near the edge of the trunk, to keep it off the face.
table socket(kind: LimbKind) -> Vector {
  :arm  => Vector(-8.0, 10.0)
  :leg  => Vector(0.0, 7.0)
  :neck => Vector(0.0, 0.0)
}

// In the physics a loaded limb sinks into the ground like a spring, which is drawn as a bend.
fn pose_limb(creature: Creature, limb: Limb, ground: Ground) -> PosedLimb {
  claim identical(result.limb, limb)

  var tip = creature.tip_of(limb)
  center = creature.position + tip.turned(creature.tilt)
  if ground.overlap(center, limb.tip_radius()) is some(overlap) {
    tip += (overlap.normal * overlap.depth).turned(-creature.tilt)
  }

  root = limb.root + socket(limb.kind)
  PosedLimb { limb, root, joint: joint_between(root, tip, limb.kind), tip }
}

// Knees bend forward, and elbows and necks bend the other way.
fn joint_between(root: Vector, tip: Vector, kind: LimbKind) -> Vector {
  span = tip - root
  slack = max(kind.length.powi(2) - span.dot(span), 100.0).sqrt() / 2.0
  side = Vector.toward(span.angle()).quarter_turn()
  root + span / 2.0 + side * (if kind == :leg { -slack } else { slack })
}
