// The sky, the sea and the shore behind the beach. Each layer slides by more slowly than the one in
// front of it. The origin is the middle of the window, at the height of level sand.
import ../body { Body, grown_size }
import ../pose { Pose }
import ../vector { Vector }
import ./figure { Figure }
import ./svg
import ./terrain { beyond }

pub const horizon = -150.0
const shoreline = -62.0

// `distance` is how far the camera is from where the log came ashore.
pub view Backdrop(distance: F64, stage: Int, width: F64) {
  <Stars/>
  <g transform="translate({-0.36 * width} {horizon})">
    <g class="sun"><circle r="130" fill="url(#glow)" opacity="0.7"/><circle r="30"/></g>
  </g>
  <Layer shift={0.03 * distance} period={1700.0}><Clouds/></Layer>
  <Layer shift={0.05 * distance} period={2300.0}><Headlands/></Layer>
  <rect class="sea" x={-beyond} y={horizon} width={2.0 * beyond} height="200"/>
  <Layer shift={0.14 * distance} period={1500.0}><Glitter/></Layer>
  if stage < grown_size { <FarSpit x={0.5 * width} stage={stage}/> }
  <Layer shift={0.45 * distance} period={1600.0}><Shore/></Layer>
}

// Repeats a drawing that's `period` wide.
view Layer(shift: F64, period: F64, children: view()) {
  <g transform={svg.placed(Vector(-shift.floor_mod(period), 0.0))}>
    for tile in -1..=1 {
      <g transform="translate({F64(tile) * period} 0)">children()</g>
    }
  </g>
}

view Stars() {
  live dots = List.filled_by(140, i => "M {i * 613 % 2200 - 1100} {-215 - i * i * 37 % 620} h 0")

  <path class="stars" d={@dots.join(" ")}/>
}

const clouds = [
  (130.0, -235.0, 0.6), (520.0, -330.0, 1.1), (840.0, -520.0, 1.3), (1130.0, -285.0, 0.9),
  (1560.0, -455.0, 1.0),
]

view Clouds() {
  for i, (x, y, size) in clouds key i {
    <path
      class="cloud"
      transform="translate({x} {y}) scale({size})"
      d="M -95 0 q 4 -17 28 -15 q 8 -24 38 -18 q 22 -22 50 0 q 28 -6 36 17 q 30 -3 38 16 Z"
    />
  }
  <path
    class="gulls"
    d="M 330 -240 q 7 -8 13 0 q 6 -8 13 0 m 14 -16 q 5 -6 9 0 q 4 -6 9 0 M 1390 -222 q 5 -6 9 0 q 4 -6 9 0"
  />
}

view Headlands() {
  <g transform="translate(0 {horizon + 1.0})">
    <path
      class="far-land"
      d="M 60 0 q 70 -30 140 -20 t 130 -14 t 210 34 Z M 1500 0 q 90 -44 190 -30 t 240 30 Z"
    />
    <path
      class="land"
      d="M 400 0 l 16 -34 q 40 -22 110 -20 t 150 16 t 190 38 Z M 366 0 l 5 -24 l 11 -4 l 7 28 Z M 2010 0 l 9 -18 l 16 -3 l 12 21 Z"
    />
    <path class="lighthouse" d="M 462 -48 l 3 -32 h 8 l 3 31 Z"/>
    <path class="land" d="M 463 -80 v -6 l 6 -6 l 6 6 v 6 Z"/>
  </g>
}

view Glitter() {
  live dashes = List.filled_by(
    34,
    i => "M {i * 397 % 1440} {horizon + F64(6 + i * 13 % 56)} h {14 + i * 13 % 56}",
  )

  <path class="glitter" d={@dashes.join(" ")}/>
}

view Shore() {
  live edge = "M 0 {shoreline} q 100 -9 200 0 {"t 200 0 ".repeat(7)} h 1"

  <path class="shallows" transform="translate(0 -17)" d="{@edge} v 60 H 0 Z"/>
  <path class="foam" d="{@edge} v 40 H 0 Z"/>
  <path class="wet-sand" transform="translate(-2 4)" d="{@edge} h 4 v 1500 H 0 Z"/>
}

// The other log is in sight all the way, and a little nearer after each checkpoint.
view FarSpit(x: F64, stage: Int) {
  <g transform="translate({x} {horizon + 34.0})">
    <g class="spit" style.scale="{1.0 + 0.07 * F64(stage)}">
      <path class="surf" d="M -196 3 q 30 -10 196 -10 v 18 q -150 1 -196 -8 Z"/>
      <path class="bank" d="M -180 2 q 60 -14 180 -17 v 22 q -120 1 -180 -5 Z"/>
      <g class="far-log">
        <g transform="translate(-92 -12) scale(-0.4 0.4)">
          <Figure pose={Pose.portrait(Body.bare())} is_asleep/>
        </g>
      </g>
    </g>
  </g>
}
