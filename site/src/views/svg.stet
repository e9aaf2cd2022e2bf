// The text of SVG attributes.
import ../vector { Vector }

pub fn point(at: Vector) -> Text { "{at.x.round_to(1)} {at.y.round_to(1)}" }

pub fn line_through(points: [Vector]) -> Text { "M {points.map(point).join(" L ")}" }

pub fn placed(at: Vector, angle: F64 = 0.0) -> Text {
  "translate({point(at)}) rotate({angle.to_degrees().round_to(1)})"
}
