// The dish, and places in it. Lengths are whole tenths of a millimeter.
import json { Json }

pub const centimeter = 100
pub const radius = 10 * centimeter

// A grain is a far finer length. Finer still, its squares would outgrow the browser's fast numbers.
pub const grains_per_unit = 40_000

// A drag may stray well outside the dish, so points reach further than the liquid does.
const reach = 4 * radius

pub type Coordinate = Int where -reach <= it <= reach

// The middle of the dish is (0, 0). x runs to the right, and y runs toward the player.
pub data Point { x: Coordinate, y: Coordinate }
Point is Json

pub fn Point.new(x: Coordinate, y: Coordinate) -> Point { Point { x, y } }

pub const middle = Point(0, 0)

// The battery's two terminals, at the near edge of the dish. The wire is laid from the first.
pub const first_terminal = Point(-160, 980)
pub const second_terminal = Point(160, 980)

pub fn Point.nearest(x: F64, y: F64) -> Point {
  Point(x.round().to_int_clamped(-reach, reach), y.round().to_int_clamped(-reach, reach))
}

pub fn Point.is_within(self, distance: Int, other: Point) -> Bool {
  claim result == (pythagoras(self, other) <= distance * distance)

  squared_distance(self, other) <= distance * distance
}

pub fn Point.is_nearer_than(self, distance: Int, other: Point) -> Bool {
  claim result == (pythagoras(self, other) < distance * distance)

  squared_distance(self, other) < distance * distance
}

// This is rounded up.
pub fn Point.distance_to(self, other: Point) -> Int {
  claim result >= 0 and result * result >= pythagoras(self, other)
  claim result == 0 or (result - 1) * (result - 1) < pythagoras(self, other)

  root_rounded_up(squared_distance(self, other))
}

// Wire is measured by this, which is so fine that a spoolful of roundings comes to under one unit.
pub fn Point.grains_to(self, other: Point) -> Int {
  claim result == grains_at_most(self, other)

  root_rounded_up(squared_distance(self, other) * grains_per_unit * grains_per_unit)
}

fn root_rounded_up(squared: Int) -> Int {
  root = squared.isqrt()
  if root * root == squared { root } else { root + 1 }
}

// The point that's `share` of the way to `other`.
pub fn Point.toward(self, other: Point, share: F64) -> Point {
  Point.nearest(F64(@x) + F64(other.x - @x) * share, F64(@y) + F64(other.y - @y) * share)
}

pub fn Point.moved(self, right: F64, down: F64) -> Point {
  Point.nearest(F64(@x) + right, F64(@y) + down)
}

pub fn Point.is_in_dish(self) -> Bool {
  claim result == (@x * @x + @y * @y <= radius * radius)

  @is_within(radius, middle)
}

// Brings a point that's outside the dish to just inside its rim.
pub fn Point.kept_in_dish(self) -> Point {
  if @is_in_dish() { return self }
  middle.toward(self, F64(radius - 1) / F64(@distance_to(middle)))
}

// The claims have their own measure, so that a slip in the code's can't hide in both.
pub spec fn pythagoras(from: Point, to: Point) -> Int {
  (across, down) = (to.x - from.x, to.y - from.y)
  across * across + down * down
}

// A true distance is seldom whole, so claims bracket it. It's at least this many grains,
pub spec fn grains_at_least(from: Point, to: Point) -> Int {
  (pythagoras(from, to) * grains_per_unit * grains_per_unit).isqrt()
}

// and at most this many.
pub spec fn grains_at_most(from: Point, to: Point) -> Int {
  claim result * result >= pythagoras(from, to) * grains_per_unit * grains_per_unit

  least = grains_at_least(from, to)
  is_exact = least * least == pythagoras(from, to) * grains_per_unit * grains_per_unit
  if is_exact { least } else { least + 1 }
}

fn squared_distance(a: Point, b: Point) -> Int {
  (a.x - b.x) * (a.x - b.x) + (a.y - b.y) * (a.y - b.y)
}

test "any point can be brought into the dish" (point: Point) {
  expect point.kept_in_dish().is_in_dish()
}
