// The ending. The other log wakes, and a ghost of each body goes by in its own gait.
import ./body { Body }
import ./creature { Creature }
import ./ground { Ground }
import ./pose { Pose }
import ./ticker { Ticker }

// How far the other log lies beyond the end of the last stretch.
pub const meeting_gap = 150.0

const level_sand = Ground([])
const spacing = 165.0
const pace = 105.0

pub type Procession {
  ghosts: List<Creature>,
  other_log: Creature = Creature(Body.bare()),
  seconds: F64 = 0.0,
  ticker: Ticker = Ticker(),
}

pub data Ghost { pose: Pose, opacity: F64 }

pub spec fn Procession.bodies(self) -> [Body] { @ghosts.map(ghost => ghost.body) }

pub fn Procession.new(bodies: [Body]) -> Procession {
  claim result.bodies() == bodies

  Procession { ghosts: bodies.map(body => Creature(body)) }
}

pub fn Procession.advance(edit self, seconds: F64) {
  claim @bodies() == old @bodies()

  @seconds += seconds
  for _ in 0..@ticker.ticks_in(seconds) {
    for edit ghost in @ghosts { ghost.step(level_sand, :right) }
  }

  if @seconds > 1.0 { @other_log.hover(0.0, seconds) }
  if @seconds > 2.5 { @other_log.reshape(Body.bare().waking(:arm)) }
}

pub fn Procession.other_log_pose(self) -> Pose { Pose.of(@other_log, level_sand) }

// The physics gives each ghost its pose, but they keep one pace, so that none overtakes. They fade
// out at the right and come round again, with a gap between the newest body and the bare log.
pub fn Procession.in_line(self) -> List<Ghost> {
  claim result.size == @bodies().size
  claim every n in 0..result.size { result[n].pose.shows(@bodies()[n]) }

  lap = spacing * F64(@ghosts.size + 1)
  List.filled_by(@ghosts.size, n => {
    along = (spacing * F64(n + 1) + pace * max(@seconds - line_up_seconds, 0.0)) % lap
    var pose = Pose.of(@ghosts[n], level_sand)
    pose.position.x = along - lap / 2.0
    fading_in = 2.0 * @seconds - F64(n)
    Ghost { pose, opacity: min(min(along, lap - along) / 90.0, fading_in).clamp(0.0, 1.0) }
  })
}

// They appear one at a time, and mark time until all can be seen in order.
const line_up_seconds = 6.0
