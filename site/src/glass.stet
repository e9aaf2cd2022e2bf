// The sea glass on one stretch: picking it up, and spilling it. This only ever reads the creature
// and the ground, so glass can't change how a body moves.
import ./body { Body }
import ./creature { Creature, ticks_per_second }
import ./ground { Ground }
import ./vector { Vector }

// A falling piece keeps pace with the log, so all it needs is how long it has been in the air.
pub type Piece = lying(x: F64) | falling(ticks: Int) | carried

pub type Glass { pub readonly pieces: List<Piece> }
  // No piece is ever made or lost. Each is one item of the list, so none can be counted twice.
  claim every method { @pieces.size == old @pieces.size }

const piece_radius = 10.0
const flight_ticks = ticks_per_second / 2

// The trunk passes over whatever is this near to its middle.
const reach = 44.0

// The last four stretches have glass. A stretch's number is also the size of its body.
pub const first_stretch = 3
pub const per_stretch = 3
pub const per_journey = 12

pub fn offered_on(stretch: Int) -> Size {
  if stretch >= first_stretch { per_stretch } else { 0 }
}

pub fn is_offered_on(stretch: Int) -> Bool { offered_on(stretch) > 0 }

// The pieces span the whole stretch, from the edge of one patch of sunlight to the next. No body
// needs them any closer together, which stretch.tests shows for every stretch that there is.
pub fn first_places(body: Body, ground: Ground) -> List<F64> {
  claim result.size == offered_on(body.size())

  if body.size() < first_stretch { return [] }
  [120.0, ground.length / 2.0, ground.length - 120.0]
}

pub fn Glass.new(places: [F64]) -> Glass {
  claim result.pieces.size == places.size and result.carried() == 0
  claim every n in 0..places.size { identical(result.pieces[n], Piece.lying(places[n])) }

  Glass { pieces: places.map(x => Piece.lying(x)) }
}

pub fn Glass.carried(self) -> Size {
  claim result <= @pieces.size

  @pieces.count(piece => piece is :carried)
}

// Whether a spilled piece is in the air, or lies a little way behind a log that's at `x`.
pub fn Glass.has_spilled_near(self, x: F64) -> Bool {
  @pieces.any(piece => piece is :falling(_) or (piece is :lying(at) and x - 260.0 < at < x))
}

// Moves on by one tick.
pub fn Glass.step(edit self, creature: Creature, ground: Ground) {
  // Nothing is dropped without a tumble, and nothing is picked up before it has landed.
  claim every n in 0..@pieces.size {
    match (old @pieces)[n] {
      :lying(_) => @pieces[n] is :carried or identical(@pieces[n], (old @pieces)[n])
      :falling(_) => @pieces[n] is not :carried
      :carried => @pieces[n] is :carried
    }
  }

  // This is slow to find, so the pieces that land together share it.
  leftmost = if @pieces.any(is_landing) { some(farthest_back(creature, ground)) } else { none }
  for n in 0..@pieces.size {
    @pieces[n] = match @pieces[n] {
      :lying(x) if picks_up(creature, resting_place(ground, x)) => :carried
      :falling(_) if is_landing(@pieces[n]) and landing(n, creature, leftmost) is some(x) =>
        :lying(x)
      :falling(ticks) => :falling(ticks + 1)
      else => continue
    }
  }
}

pub fn Glass.spill(edit self, hands: Size) {
  claim @carried() == min(old @carried(), hands)
  claim every n in 0..@pieces.size {
    identical(@pieces[n], (old @pieces)[n])
      or ((old @pieces)[n] is :carried and @pieces[n] is :falling(0))
  }

  var kept = 0
  for n in 0..@pieces.size {
    invariant kept == @pieces[..n].count(it => it is :carried)
    invariant kept == min((old @pieces)[..n].count(it => it is :carried), hands)

    if @pieces[n] is not :carried { continue }
    if kept < hands { kept += 1 } else { @pieces[n] = :falling(0) }
  }
}

// The middle of a piece that lies here, on the ground or afloat.
pub fn resting_place(ground: Ground, x: F64) -> Vector {
  Vector(x, ground.surface(x) - 0.7 * piece_radius)
}

fn picks_up(creature: Creature, place: Vector) -> Bool {
  offset = place - creature.position
  offset.x.abs() <= reach or creature.has_limb_near(offset, piece_radius)
}

// How far to the log's left each piece is thrown.
fn throw(n: Int) -> F64 { 70.0 + 24.0 * F64(n) }

// The middle of a falling piece. After its first flight, it's bouncing along behind the log.
pub fn in_flight(n: Int, ticks: Int, log: Vector, ground: Ground) -> Vector {
  below = resting_place(ground, log.x - throw(n))
  share = F64(ticks % flight_ticks) / F64(flight_ticks)
  arc = Vector(0.0, -240.0 * share * (1.0 - share))
  if ticks < flight_ticks { log + (below - log) * share + arc } else { below + arc / 2.0 }
}

fn is_landing(piece: Piece) -> Bool { piece is :falling(ticks) and (ticks + 1) % flight_ticks == 0 }

// A piece only comes to rest where the log can get back to it. Elsewhere, as on a ledge that the
// log has tumbled off, it bounces on after the log, or comes down short if that has stopped.
fn landing(n: Int, creature: Creature, leftmost: F64?) -> F64? {
  thrown = creature.position.x - throw(n)
  at_heel = (try leftmost) - heel_share * throw(n)
  if at_heel <= thrown { return thrown }
  if creature.velocity.x > 40.0 { none } else { at_heel }
}

// This much of a throw is within `reach`, and still keeps the pieces apart.
const heel_share = 0.3

// One try could be lucky, so it takes one that turns back at once and one that turns late.
fn farthest_back(creature: Creature, ground: Ground) -> F64 {
  max(try_going_back(creature, ground, 0), try_going_back(creature, ground, ticks_per_second / 3))
}

// An unseen copy of the log goes on for `delay` ticks, and then goes back until it could reach
// every piece, or gives up. This is the least x that it gets to.
fn try_going_back(take fetcher: Creature, ground: Ground, delay: Int) -> F64 {
  goal = fetcher.position.x - (1.0 - heel_share) * throw(per_stretch - 1)
  var leftmost = fetcher.position.x, is_resting = false
  for _ in 0..delay { fetcher.step(ground, :right) }
  for _ in 0..15 * ticks_per_second {
    is_resting = fetcher.needs_rest(is_resting)
    fetcher.step(ground, if is_resting { :neither } else { :left })
    leftmost = min(leftmost, fetcher.position.x)
    if leftmost < goal { break }
  }

  leftmost
}
