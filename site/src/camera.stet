// The dish is seen from the front and above, with no perspective. The picture is measured in the
// dish's own units, from the middle of the liquid.
import ./dish { Point }

pub const left = -1100.0
pub const top = -980.0
pub const width = 2200.0
pub const height = 2000.0

// How much the slanting view shortens distances across the dish, and heights above it.
pub const tilt = 0.72
pub const rise = (1.0 - tilt * tilt).sqrt()

pub fn project(point: Point, altitude: F64 = 0.0) -> (F64, F64) {
  (F64(point.x), F64(point.y) * tilt - altitude * rise)
}

// The point of the dish that's under a pixel of a canvas that's `canvas_width` across.
pub fn point_under(x: F64, y: F64, canvas_width: F64) -> Point {
  scale = width / canvas_width
  Point.nearest(left + x * scale, (top + y * scale) / tilt)
}

test "a point is found where it's drawn" (point: Point) {
  (x, y) = project(point)
  expect point_under((x - left) / 2.0, (y - top) / 2.0, width / 2.0) == point
}
