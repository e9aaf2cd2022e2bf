// The shape of one stretch of beach. It runs from x = 0 to its length, and level sand is at y = 0.
import math { pi }
import ./vector { Vector, blend }

pub type Landform = dune | boulder | ledges | pool

// A pool's height is its depth.
pub data Feature { landform: Landform, width: F64, height: F64 }

// A feature in its place on the beach.
pub data Site { landform: Landform, left: F64, right: F64, height: F64 }

// How far a round thing has sunk into the ground, and the way out.
pub data Overlap { depth: F64, normal: Vector }

pub const spacing = 8.0
pub const water_level = 8.0

// Each end of a stretch is level, to leave room for a patch of sunlight.
const level_end = 240.0
const gap = 48.0

// The surface is a line through points that are `spacing` apart. The physics and the drawing both
// use those points, so what the player sees is what the log touches.
pub type Ground { pub readonly sites: List<Site>, pub readonly length: F64, levels: List<F64> }

pub fn Ground.new(features: [Feature]) -> Ground {
  var sites = List<Site>(), left = level_end
  for feature in features {
    right = left + (feature.width / spacing).round() * spacing
    sites.push(Site { landform: feature.landform, left, right, height: feature.height })
    left = right + gap
  }

  length = left - gap + level_end
  levels = List.filled_by(index_at(length), i => sites.sum(site => site.level(F64(i) * spacing)))
  Ground { sites, length, levels }
}

pub fn Site.has(self, x: F64) -> Bool { @left < x < @right }
pub fn Site.is_rock(self) -> Bool { @landform is :boulder | :ledges }

// The x that's this share of the way across.
pub fn Site.across(self, share: F64) -> F64 { blend(@left, @right, share) }

// The corners of each kind of rock, as shares of its width and its height.
const boulder_corners = [
  (0.0, 0.0), (0.16, 0.55), (0.38, 0.93), (0.62, 1.0), (0.86, 0.7), (1.0, 0.0),
]

const ledge_corners = [
  (0.0, 0.0), (0.09, 0.32), (0.25, 0.35), (0.34, 0.65), (0.5, 0.68), (0.59, 0.98), (0.78, 1.0),
  (0.85, 0.55), (0.93, 0.48), (1.0, 0.0),
]

fn Site.level(self, x: F64) -> F64 {
  if not @has(x) { return 0.0 }

  share = (x - @left) / (@right - @left)
  swell = (share * pi).sin().powi(2)
  match @landform {
    :dune => -@height * swell
    :pool => @height * swell
    :boulder => -@height * between_corners(boulder_corners, share)
    :ledges => -@height * between_corners(ledge_corners, share)
  }
}

fn between_corners(corners: [(F64, F64)], share: F64) -> F64 {
  next = corners.partition_point(corner => corner.0 < share)
  (from, to) = (corners[next - 1], corners[next])
  blend(from.1, to.1, (share - from.0) / (to.0 - from.0))
}

// The last point that's at or before x.
fn index_at(x: F64) -> Int {
  (x / spacing).floor().to_int() else panic("x isn't a number")
}

fn Ground.point(self, index: Int) -> Vector {
  is_on_stretch = 0 <= index < @levels.size
  Vector(F64(index) * spacing, if is_on_stretch { @levels[index] } else { 0.0 })
}

pub fn Ground.outline(self, site: Site) -> List<Vector> {
  first = index_at(site.left)
  List.filled_by(index_at(site.right) - first + 1, i => @point(first + i))
}

// The y of the surface.
pub fn Ground.level(self, x: F64) -> F64 {
  index = index_at(x)
  (from, to) = (@point(index), @point(index + 1))
  blend(from.y, to.y, (x - from.x) / spacing)
}

// The y at which something that floats comes to rest.
pub fn Ground.surface(self, x: F64) -> F64 { min(@level(x), water_level) }

// The angle of the ground over about a body's length. Uphill to the right is negative.
pub fn Ground.slope(self, x: F64) -> F64 { (@level(x + 40.0) - @level(x - 40.0)).atan2(80.0) }

pub fn Ground.is_rock(self, x: F64) -> Bool { @sites.any(site => site.is_rock() and site.has(x)) }

// How much of a circle is under water, from 0 to 1.
pub fn Ground.wetness(self, center: Vector, radius: F64) -> F64 {
  if @level(center.x) <= water_level { return 0.0 }

  ((center.y + radius - water_level) / (2.0 * radius)).clamp(0.0, 1.0)
}

pub fn Ground.overlap(self, center: Vector, radius: F64) -> Overlap? {
  away = center - @nearest_point(center, radius)
  distance = away.length()
  if distance == 0.0 { return Overlap { depth: radius, normal: Vector(0.0, -1.0) } }

  clearance = if center.y > @level(center.x) { -distance } else { distance }
  if clearance >= radius { return none }
  Overlap { depth: radius - clearance, normal: away / clearance }
}

// This only looks as far as `reach` to each side.
fn Ground.nearest_point(self, target: Vector, reach: F64) -> Vector {
  var nearest = Vector {}, least = F64.infinity()
  for index in index_at(target.x - reach)..=index_at(target.x + reach) {
    from = @point(index)
    along = @point(index + 1) - from
    point = from + along * ((target - from).dot(along) / along.dot(along)).clamp(0.0, 1.0)
    distance = (target - point).length()
    if distance < least {
      nearest = point
      least = distance
    }
  }

  nearest
}
