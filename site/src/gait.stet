// How a body carries itself: where its limbs grow, how they paddle, and how well it balances.
// Places here are measured from the middle of the trunk, for a body that's the right way up.
import math { pi }
import ./body { Body, grown_size }
import ./vector { Vector, blend }

// `pitch` is the angle at which the trunk is held. At 0 it lies flat, with its head end forward.
pub table Stance | pitch: F64 {
  lying          | 0.0
  propped        | -0.45
  crouched       | 0.0
  upright        | -1.38
  handstand      | 1.1
}

pub fn stance_of(body: Body) -> Stance {
  if body.legs == 2 { return :upright }
  if body.legs == 1 {
    return if body.arms == 0 { :upright } else { :crouched }
  }

  if body.hands == 2 { return :handstand }
  if body.arms > 0 { :propped } else { :lying }
}

// `place` is how far along the trunk the limb grows, toward the head end.
pub table LimbKind | place: F64 | length: F64 {
  arm              | 22.0       | 62.0
  leg              | -28.0      | 68.0
  neck             | 36.0       | 50.0
}

pub data Limb {
  kind: LimbKind,
  is_far: Bool,    // It's the second of a pair, on the side that's away from the player.
  is_whole: Bool,  // It has its hand, foot or head.
  root: Vector,
  rest: F64,   // The angle at which it hangs when no key is held.
  swing: F64,  // How far it paddles to each side of that.
  lag: F64,    // Where it is in the stroke, compared with the other limbs.
}

// `poise` runs from 0, for a body that only tumbles, to 1, for one that keeps its balance.
pub data Gait { stance: Stance, poise: F64, steady_seconds: F64, limbs: List<Limb> }

// Whether these limbs have each part of the body that's awake, and no other.
pub spec fn are_limbs_of(limbs: [Limb], body: Body) -> Bool {
  tally(limbs, :arm) == (body.arms, body.hands)
    and tally(limbs, :leg) == (body.legs, body.feet)
    and tally(limbs, :neck) == (body.necks, body.heads)
}

// How many limbs are of this kind, and how many of those are whole.
spec fn tally(limbs: [Limb], kind: LimbKind) -> (Int, Int) {
  (limbs.count(it => it.kind == kind), limbs.count(it => it.kind == kind and it.is_whole))
}

// How long a body with this many parts can keep going before it tumbles.
table steady_seconds(size: Int) -> F64 {
  0    => 0.0
  1    => 0.3
  2    => 0.9
  3    => 1.8
  4    => 3.2
  5    => 6.0
  else => F64.infinity()
}

pub fn Gait.of(body: Body) -> Gait {
  claim are_limbs_of(result.limbs, body)

  poise = F64(body.size()) / F64(grown_size)
  var gait = Gait {
    stance: stance_of(body),
    poise,
    steady_seconds: steady_seconds(body.size()),
    limbs: [],
  }

  gait.grow_all(:neck, body.necks, body.heads)
  gait.grow_all(:leg, body.legs, body.feet)
  gait.grow_all(:arm, body.arms, body.hands)
  gait
}

fn Gait.grow_all(edit self, kind: LimbKind, count: Int, whole: Int) {
  proved require tally(@limbs, kind) == (0, 0) and 0 <= whole <= count
  claim tally(@limbs, kind) == (count, whole)
  claim every other: LimbKind {
    other == kind or tally(@limbs, other) == tally(old @limbs, other)
  }

  for side in 0..count {
    invariant tally(@limbs, kind) == (side, min(side, whole))

    @grow(kind, side, side < whole)
  }
}

fn Gait.grow(edit self, kind: LimbKind, side: Int, is_whole: Bool) {
  rest = if kind == :neck { neck_angle(@stance) } else { pi / 2.0 + 0.1 - 0.2 * F64(side) }
  @limbs.push(Limb {
    kind,
    is_far: side == 1,
    is_whole,
    root: Vector.toward(@stance.pitch) * kind.place,
    rest,
    // Wild paddling narrows into a stride as the body finds its balance.
    swing: blend(1.35, if kind == :neck { 0.16 } else { 0.56 }, @poise),
    // The two of a pair take turns, and each arm swings against the leg on its side.
    lag: pi * F64(side) + (if kind == :arm { pi } else { 0.0 }),
  })
}

// In radians a second. A body with one limb to stand on has to hop, which takes a quicker stroke.
pub fn Gait.stroke_speed(self) -> F64 {
  is_hopping = @limbs.count(limb => limb.kind != :neck) == 1
  blend(6.0, 9.0, @poise) * (if is_hopping { 1.8 } else { 1.0 })
}

table neck_angle(stance: Stance) -> F64 {
  :upright   => -1.35
  :handstand => -0.45
  else       => -0.95
}

// How much shorter a limb is at the middle of its swing forward.
const tuck = 0.42

// Where the limb ends. It pushes back at full stretch, and swings forward tucked in, so running the
// stroke backward paddles the other way. `effort` fades the whole movement in, from 0 to 1.
pub fn Limb.tip(self, stroke: F64, effort: F64) -> Vector {
  cycle = Vector.toward(stroke + @lag)

  // This is nearer to a zigzag than a sine is, so a planted foot pushes at an even speed.
  sweep = 0.75 * cycle.y + 0.25 * cycle.y.powi(3)
  reach = @kind.length * (1.0 - tuck * effort * max(-cycle.x, 0.0))
  @root + Vector.toward(@rest + @swing * effort * sweep) * reach
}

pub fn Limb.tip_radius(self) -> F64 {
  if @kind == :neck and @is_whole { 14.0 } else { 5.0 }
}

// A bare stump slips where a hand or a foot holds, and pushes less water.
pub fn Limb.grip(self) -> F64 {
  if @is_whole { 1.7 } else { 1.1 }
}
