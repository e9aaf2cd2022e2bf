// Draws a log and whichever of its parts are awake. The colors are in figure.css.
import ../body { Body, Part }
import ../gait { Limb, LimbKind }
import ../pose { Pose, PosedLimb }
import ../vector { Vector }
import ./svg

// `newest` is a part to pick out in gold.
pub view Figure(pose: Pose, newest: Part? = none, is_asleep: Bool = false) {
  <g class="figure" transform={svg.placed(pose.position, angle: pose.tilt)}>
    for i, posed in pose.limbs key i {
      if is_behind(posed.limb) {
        <Branch posed={posed} glow={glow_of(pose, posed.limb, newest)}/>
      }
    }
    <g transform={svg.placed(Vector {}, angle: pose.pitch)}><Trunk/></g>
    // The face moves up to the head once there is one.
    if not pose.limbs.any(it => it.limb.kind == :neck and it.limb.is_whole) {
      <g transform={svg.placed(Vector.toward(pose.pitch) * 20.0 + Vector(3.0, -7.0))}>
        <Face is_asleep={is_asleep}/>
      </g>
    }
    for i, posed in pose.limbs key i {
      if not is_behind(posed.limb) {
        <Branch posed={posed} glow={glow_of(pose, posed.limb, newest)}/>
      }
    }
  </g>
}

// A still picture, for a button or a list.
pub view Portrait(body: Body, newest: Part? = none, is_asleep: Bool = false) {
  live pose = Pose.portrait(body)

  <svg class="portrait" viewBox={frame_around(@pose)} aria-hidden="true">
    <Figure pose={@pose} newest={newest} is_asleep={is_asleep}/>
  </svg>
}

fn frame_around(pose: Pose) -> Text {
  var low = Vector(-52.0, -52.0), high = Vector(52.0, 52.0)
  for posed in pose.limbs {
    low = Vector(min(low.x, posed.tip.x - 30.0), min(low.y, posed.tip.y - 32.0))
    high = Vector(max(high.x, posed.tip.x + 30.0), max(high.y, posed.tip.y + 22.0))
  }

  "{svg.point(low)} {svg.point(high - low)}"
}

fn is_behind(limb: Limb) -> Bool { limb.is_far or limb.kind == :neck }

type Glow = nowhere | all_over | at_the_end

table parts_of(kind: LimbKind) -> (Part, Part) {
  :arm  => (:arm, :hand)
  :leg  => (:leg, :foot)
  :neck => (:neck, :head)
}

// The near one of a pair wakes first, so the newest is the far one if there are two.
fn glow_of(pose: Pose, limb: Limb, newest: Part?) -> Glow {
  (base, end) = parts_of(limb.kind)
  pair = pose.limbs.filter(it => it.limb.kind == limb.kind)
  if newest == base and limb.is_far == (pair.size == 2) { return :all_over }

  is_last_whole = limb.is_whole and limb.is_far == (pair.count(it => it.limb.is_whole) == 2)
  if newest == end and is_last_whole { :at_the_end } else { :nowhere }
}

view Trunk() {
  <path
    class="wood"
    d="M -36 -22 C -18 -26 8 -21 30 -23 L 39 -18 L 37 -12 L 45 -7 L 42 0 L 45 7 L 38 12 L 39 18 L 30 23 C 10 26 -16 21 -36 23 Z"
  />
  <path class="shade" d="M -34 12 C -10 10 12 16 37 12 L 38 17 L 30 22 C 10 25 -16 20 -34 22 Z"/>
  <path class="bleach" d="M -24 -17 C -10 -19 4 -16 16 -17"/>
  <path
    class="grain"
    d="M -24 -8 q 10 -4 26 -1 M -23 6 q 5 -1 8 2 q 6 4 12 0 q 5 -3 12 -1 M -18 16 q 16 -1 34 2"
  />
  <ellipse class="grain" cx="-9" cy="1" rx="4.5" ry="2.6"/>
  <ellipse class="cut" cx="-36" cy="0.5" rx="9" ry="22.5"/>
  <ellipse class="grain" cx="-36" cy="0.5" rx="5.2" ry="14"/>
  <ellipse class="grain" cx="-36" cy="0.5" rx="1.8" ry="5.5"/>
}

view Face(is_asleep: Bool) {
  <circle class="cheek" cx="-9" cy="7" r="3.4"/>
  if is_asleep {
    <path class="lids" d="M -9 0 q 3.5 4 7 0 M 3 0 q 3.5 4 7 0"/>
  } else {
    <g class="eyes">
      for x in [-5, 7] {
        <ellipse cx={x} rx="3" ry="3.8"/>
        <circle class="glint" cx={x + 1} cy="-1.3" r="1.1"/>
      }
    </g>
    <path class="smile" d="M -1.5 7 q 2.8 2.6 5.6 0"/>
  }
}

view Branch(posed: PosedLimb, glow: Glow) {
  live line = svg.line_through([posed.root, posed.joint, posed.tip])

  <g
    class="limb {posed.limb.kind.name}"
    class.far={posed.limb.is_far}
    class.new={glow == :all_over}
  >
    <path class="bark" d={@line}/>
    <path class="core" d={@line}/>
    <g transform={svg.placed(posed.tip, angle: end_angle(posed))}>
      if posed.limb.is_whole {
        <End kind={posed.limb.kind} is_new={glow == :at_the_end}/>
      } else {
        <Bud/>
      }
    </g>
  </g>
}

// A hand or a bud points along its limb. A foot turns only part of the way, and a head stays level.
fn end_angle(posed: PosedLimb) -> F64 {
  along = (posed.tip - posed.joint).angle()
  if not posed.limb.is_whole { return along }

  match posed.limb.kind {
    :arm => along
    :leg => 0.4 * (posed.root - posed.tip).quarter_turn().angle()
    :neck => 0.0
  }
}

view End(kind: LimbKind, is_new: Bool) {
  match kind {
    :arm => {
      <g class="hand" class.new={is_new}>
        <path class="bark" d={fingers}/>
        <path class="core" d={fingers}/>
      </g>
    }
    :leg => {
      <path
        class="foot wood"
        class.new={is_new}
        d="M -8 6 C -10 -3 -4 -7 2 -6 C 8 -4 20 -3 21 3 Q 21 6 17 6 Z"
      />
    }
    :neck => {
      <g class="head" class.new={is_new}>
        <g transform="translate(-4 -13) rotate(-105)"><Bud/></g>
        <path
          class="wood"
          d="M -15 -4 C -15 -17 10 -18 18 -9 C 27 -3 25 10 12 14 C -4 17 -16 12 -15 -4 Z"
        />
        <g transform="translate(5 -3)"><Face is_asleep={false}/></g>
      </g>
    }
  }
}

const fingers = "M -3 0 L 6 -12 M -3 0 L 13 -4 M -3 0 L 12 6 M -3 0 L 1 11"

// Two leaves mark where a hand, a foot or a head could still wake.
view Bud() {
  <path class="leaf" d="M 2 0 Q 4 -11 15 -10 Q 13 0 2 0 Q 12 0 13 8 Q 4 9 2 0 Z"/>
}
