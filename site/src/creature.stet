// The physics. The trunk is one rigid body, and the limbs are weightless springs that push on it.
// Nothing here is random or reads a clock, so the same keys always give the same run.
import math { tau }
import ./body { Body }
import ./gait { Gait, Limb, are_limbs_of }
import ./ground { Ground, Overlap }
import ./vector { Vector, blend, easing }

// Which of the two keys is held.
pub table Push | sign: F64 {
  left         | -1.0
  neither      | 0.0
  right        | 1.0
}

pub const ticks_per_second = 120
pub const tick: F64 = 1.0 / F64(ticks_per_second)

pub const trunk_radius = 24.0
const trunk_circles = [-20.0, 0.0, 20.0]

// The trunk's mass is 1, so a force is also an acceleration.
const inertia = 1200.0
const gravity = 900.0

const rolling_torque = 52_000.0
const fastest_roll = 6.0
const righting_torque = 200_000.0
const steadying_torque = 32_000.0

pub type Creature {
  pub readonly body: Body,
  pub readonly gait: Gait,
  pub readonly position: Vector,
  pub readonly velocity: Vector = Vector {},
  pub readonly tilt: F64 = 0.0,  // How far it has turned from the right way up.
  spin: F64 = 0.0,
  stroke: F64 = 0.0,
  drive: F64 = 0.0,    // This eases toward the sign of the key that's held.
  wobble: F64 = 0.0,   // For how many seconds it has been straining to stay up.
  balance: F64 = 0.0,  // This eases toward 1 while it stays up, and toward 0 while it tumbles.
  tilt_at_last_tumble: F64 = 0.0,
  pub readonly tumbles: Size = 0,
}
  // It moves with just the limbs that its body has.
  claim are_limbs_of(@gait.limbs, @body)

// The creature starts a little above level sand, where the sunlight holds it.
pub fn Creature.new(body: Body, x: F64 = 0.0) -> Creature {
  claim result.body == body

  height = if body.size() == 0 { trunk_radius } else { hover_height }
  Creature { body, gait: Gait.of(body), position: Vector(x, -height) }
}

pub const hover_height = 118.0

// A round part of the creature that can touch things. `offset` is from the middle of the trunk, and
// `motion` is the velocity that a limb adds to the trunk's.
data Pad {
  offset: Vector,
  motion: Vector,
  radius: F64,
  grip: F64,
  stiffness: F64,
  lift: F64 = 0.0,
  is_returning: Bool = false,
}

// Moves on by one tick.
pub fn Creature.step(edit self, ground: Ground, push: Push) {
  claim @body == old @body

  (last_stroke, last_effort) = (@stroke, @drive.abs())
  @drive = blend(@drive, push.sign, 9.0 * tick)
  @stroke += @drive * @gait.stroke_speed() * tick
  @keep_balance(push)
  @velocity.y += gravity * tick
  @spin += @torque(ground.slope(@position.x)) / inertia * tick

  axis = Vector.toward(@trunk_angle())
  for place in trunk_circles { @touch(ground, trunk_pad(axis * place)) }
  for index in 0..@gait.limbs.size {
    limb = @gait.limbs[index]
    @touch(ground, @limb_pad(limb, limb.tip(last_stroke, last_effort)))
  }

  if @is_straying() { @velocity.x = max(@velocity.x, 0.0) }
  @position += @velocity * tick
  @tilt += @spin * tick
  @count_tumbles()
}

// The beach doesn't go on far behind the start of a stretch.
pub fn Creature.is_straying(self) -> Bool { @position.x < -160.0 }

// In a patch of sunlight the creature weighs nothing. It drifts upright, and idly tries its limbs.
pub fn Creature.hover(edit self, x: F64, seconds: F64) {
  claim @body == old @body

  share = easing(4.0, seconds)
  @position += (Vector(x, -hover_height) - @position) * share
  @velocity = Vector {}
  @tilt = blend(@tilt, (@tilt / tau).round() * tau, share)
  @drive = blend(@drive, 0.4, share)
  @stroke += 3.0 * seconds
}

// Takes on another body. Its stance may differ, so the tilt changes to keep the trunk where it is.
pub fn Creature.reshape(edit self, body: Body) {
  claim @body == body

  angle = @trunk_angle()
  @body = body
  @gait = Gait.of(body)
  @tilt = angle - @gait.stance.pitch
}

pub fn Creature.trunk_angle(self) -> F64 { @tilt + @gait.stance.pitch }

// Where a limb ends, measured from the middle of the trunk and before its tilt.
pub fn Creature.tip_of(self, limb: Limb) -> Vector { limb.tip(@stroke, @drive.abs()) }

// Whether the end of a limb touches a circle, which is at `offset` from the middle of the trunk.
pub fn Creature.has_limb_near(self, offset: Vector, radius: F64) -> Bool {
  @gait.limbs.any(limb => {
    touching = radius + limb.tip_radius()
    offset.x.abs() <= limb.kind.place.abs() + limb.kind.length + touching
      and (@tip_of(limb).turned(@tilt) - offset).length() <= touching
  })
}

// A body stays up for as long as its gait allows, and then goes over once and starts again. Letting
// go of the keys steadies it.
fn Creature.keep_balance(edit self, push: Push) {
  limit = @gait.steady_seconds
  @wobble = (@wobble + (if push == :neither { -4.0 * tick } else { tick })).clamp(0.0, limit)
  @balance = blend(@balance, if @wobble < limit { 1.0 } else { 0.0 }, 10.0 * tick)
}

// How much of its balance the body has used up, from 0 when it's steady to 1 when it falls.
pub fn Creature.strain(self) -> F64 { @wobble / @gait.steady_seconds }

pub fn Creature.is_steady(self) -> Bool { @wobble == 0.0 }

// This leaves half a second to let go in, even if a slow frame delays both the warning and the key.
pub const warning_seconds = 0.7

// A rest should begin before the body loses its balance, and go on until it's quite steady.
pub fn Creature.needs_rest(self, is_resting: Bool) -> Bool {
  @gait.steady_seconds - @wobble <= warning_seconds or (is_resting and not @is_steady())
}

// The same key rolls a body that has lost its balance, and only leans one that hasn't.
fn Creature.torque(self, slope: F64) -> F64 {
  rolling = rolling_torque * (@drive - @spin / fastest_roll * max(@drive.abs(), 0.3))
  lean = 0.1 * @drive + (if @gait.stance == :upright { 0.25 } else { 0.8 }) * slope
  righting = -righting_torque * (@tilt - lean).sin() - steadying_torque * @spin
  blend(rolling * (1.0 + @gait.poise), righting * blend(0.5, 1.0, @gait.poise), @balance)
}

fn trunk_pad(offset: Vector) -> Pad {
  Pad { offset, motion: Vector {}, radius: trunk_radius, grip: 1.4, stiffness: 900.0, lift: 480.0 }
}

fn Creature.limb_pad(self, limb: Limb, last_tip: Vector) -> Pad {
  tip = @tip_of(limb)
  Pad {
    offset: tip.turned(@tilt),
    motion: (tip - last_tip).turned(@tilt) / tick,
    radius: limb.tip_radius(),
    grip: limb.grip(),
    stiffness: if limb.kind == :neck { 25.0 } else { blend(25.0, 130.0, @gait.poise * @balance) },
    is_returning: @drive.abs() * (@stroke + limb.lag).cos() < -0.1,
  }
}

fn Creature.touch(edit self, ground: Ground, pad: Pad) {
  center = @position + pad.offset
  wetness = ground.wetness(center, pad.radius)
  if wetness > 0.0 { @float(pad, wetness) }
  if ground.overlap(center, pad.radius) is some(overlap) { @press(pad, overlap) }
}

// Water drags on the underside of a pad, so a spinning log swims as a paddle wheel does.
fn Creature.float(edit self, pad: Pad, wetness: F64) {
  underside = pad.offset + Vector(0.0, pad.radius)
  drag = @feathered(pad, (@velocity_at(underside) + pad.motion) * -pad.grip)
  @kick(underside, (drag + Vector(0.0, -pad.lift)) * (wetness * tick))
}

// The ground pushes back like a damped spring, and stops the pad from sliding if its grip can.
fn Creature.press(edit self, pad: Pad, overlap: Overlap) {
  normal = overlap.normal
  contact = pad.offset - normal * pad.radius
  rising = (@velocity_at(contact) + pad.motion).dot(normal)

  // A limp limb has little damping, or its kicks would knock a tumbling body onto its back again.
  damping = min(0.16 * pad.stiffness, 12.0)
  support = max(pad.stiffness * overlap.depth - damping * rising, 0.0) * tick
  @kick(contact, (normal + @foothold(normal)) * support)

  along = normal.quarter_turn()
  sliding = (@velocity_at(contact) + pad.motion).dot(along)
  to_stop = -sliding / (1.0 + contact.cross(along).powi(2) / inertia)
  friction = along * to_stop.clamp(-pad.grip * support, pad.grip * support)
  @kick(contact, @feathered(pad, friction))
}

// A limb is feathered like an oar on its way forward, so that it doesn't hold the body back.
fn Creature.feathered(self, pad: Pad, drag: Vector) -> Vector {
  if pad.is_returning and drag.x * @drive < 0.0 { drag * 0.05 } else { drag }
}

// A body that's pushing uphill digs in, which cancels some of the slope's push downhill.
fn Creature.foothold(self, normal: Vector) -> Vector {
  uphill = -normal.x * @drive.sign()
  Vector(@drive * (0.8 * uphill).clamp(0.0, blend(0.25, 0.55, @gait.poise)), 0.0)
}

fn Creature.velocity_at(self, offset: Vector) -> Vector {
  @velocity + offset.quarter_turn() * @spin
}

fn Creature.kick(edit self, offset: Vector, impulse: Vector) {
  @velocity += impulse
  @spin += offset.cross(impulse) / inertia
}

// A tumble ends a little short of a full turn, so that the body can catch itself on the way up.
fn Creature.count_tumbles(edit self) {
  turned = @tilt - @tilt_at_last_tumble
  if turned.abs() < 0.85 * tau { return }
  @wobble = 0.0
  @tumbles += 1
  @tilt_at_last_tumble += tau.copysign(turned)
}
