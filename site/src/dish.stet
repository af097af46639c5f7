// The dish, and places in it. Lengths are whole tenths of a millimeter.

pub const centimeter = 100
pub const radius = 10 * centimeter

// A drag may stray well outside the dish, so points reach further than the liquid does.
const reach = 4 * radius

pub type Coordinate = Int where -reach <= it <= reach

// The middle of the dish is (0, 0). x runs to the right, and y runs toward the player.
pub data Point { x: Coordinate, y: Coordinate }

pub fn Point.new(x: Coordinate, y: Coordinate) -> Point { Point { x, y } }

pub fn Point.nearest(x: F64, y: F64) -> Point {
  Point(x.round().to_int_clamped(-reach, reach), y.round().to_int_clamped(-reach, reach))
}

pub fn Point.is_within(self, distance: Int, other: Point) -> Bool {
  squared_distance(self, other) <= distance * distance
}

fn squared_distance(a: Point, b: Point) -> Int {
  (a.x - b.x) * (a.x - b.x) + (a.y - b.y) * (a.y - b.y)
}
