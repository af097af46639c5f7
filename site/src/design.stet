// A puzzle that a player has made, the limits that it keeps, and the ways that it's edited.
import json { Json }
import ./dish { Point, centimeter }
import ./puzzle { Puzzle }
import ./wire { Allowance }

pub const most_beads = 6
pub const most_boats = 8
pub const furthest_out = 9 * centimeter
pub const least_apart = 140

// What was asked for, by an edit, a link or a save. It may break any limit.
pub data Sketch is Json {
  title: Text,
  beads: List<Point>,
  boats: List<Point>,
  threshold: Int,
  spool_cm: Int,
}

pub type Design {
  pub readonly title: Text,
  pub readonly beads: List<Point>,
  pub readonly boats: List<Point>,
  pub readonly threshold: Int,
  pub readonly spool_cm: Int,
}
  claim keeps_limits(@title, @beads, @boats, @threshold, @spool_cm)

// The numbers are written out again here, so that a slip in the code's can't hide in both.
spec fn keeps_limits(
  title: Str,
  beads: [Point],
  boats: [Point],
  threshold: Int,
  spool_cm: Int,
) -> Bool {
  1 <= title.char_count() <= 40
    and 60 <= threshold <= 600
    and 10 <= spool_cm <= 200
    and beads.size <= 6
    and boats.size <= 8
    and (every spot in beads + boats { spot.x * spot.x + spot.y * spot.y <= 900 * 900 })
    and are_apart(beads + boats)
}

spec fn are_apart(spots: [Point]) -> Bool {
  every i in 0..spots.size {
    every j in 0..i { dish.pythagoras(spots[i], spots[j]) >= 140 * 140 }
  }
}

pub spec fn Sketch.is_within_limits(self) -> Bool {
  keeps_limits(@title, @beads, @boats, @threshold, @spool_cm)
}

pub type Fault =
  | title
  | threshold
  | spool
  | too_many_beads
  | too_many_boats
  | too_far_out
  | too_close
  | wire_needs(cm: Int)

pub fn Fault.reason(self) -> Text {
  match self {
    :title => "A title has 1 to 40 characters."
    :threshold => "The threshold is 6.0 to 60.0 mT, in tenths."
    :spool => "The spool is 10 to 200 whole centimeters."
    :too_many_beads => "A puzzle has at most {most_beads} beads."
    :too_many_boats => "A puzzle has at most {most_boats} boats."
    :too_far_out => "Beads and boats stand at most 9 cm from the middle."
    :too_close => "Beads and boats stand at least 1.4 cm apart."
    :wire_needs(cm) => "This wire needs a spool of {cm} cm, counting its way home."
  }
}

// The draft that the Workshop starts with.
pub fn Design.new() -> Design {
  Design { title: "My puzzle", beads: [], boats: [], threshold: 150, spool_cm: 100 }
}

pub fn Sketch.checked(self) -> Design {
  claim succeeds == @is_within_limits()
  claim if succeeds { result.sketch() == self }

  if not (1 <= @title.char_count() <= 40) { fail Fault.title }
  if not (60 <= @threshold <= 600) { fail Fault.threshold }
  if not (10 <= @spool_cm <= 200) { fail Fault.spool }
  if @beads.size > most_beads { fail Fault.too_many_beads }
  if @boats.size > most_boats { fail Fault.too_many_boats }

  spots = @beads + @boats
  if not spots.all(spot => spot.is_within(furthest_out, dish.middle)) { fail Fault.too_far_out }
  if is_crowded(spots) { fail Fault.too_close }
  Design { title: @title, beads: @beads, boats: @boats, threshold: @threshold, spool_cm: @spool_cm }
}

fn is_crowded(spots: [Point]) -> Bool {
  claim result == not are_apart(spots)

  for i, spot in spots {
    if spots[..i].any(other => spot.is_nearer_than(least_apart, other)) { return true }
  }

  false
}

pub fn Design.sketch(self) -> Sketch {
  Sketch { title: @title, beads: @beads, boats: @boats, threshold: @threshold, spool_cm: @spool_cm }
}

pub fn Design.allowance(self) -> Allowance { @spool_cm * centimeter }

pub fn Design.puzzle(self) -> Puzzle {
  Puzzle { beads: @beads, boats: @boats, threshold: @threshold }
}

pub fn Design.spots(self) -> List<Point> { @beads + @boats }

// Somewhere near the middle for a new bead or boat. The grid has 49 places, and each of the 14 that
// may be there already is in the way of two at most.
pub fn Design.free_spot(self) -> Point {
  grid = List.filled_by(49, i => Point(200 * (i % 7 - 3), 200 * (i / 7 - 3)))
  free = grid.filter(place => not @spots().any(spot => spot.is_nearer_than(least_apart, place)))
  free.min_by(place => place.distance_to(dish.middle)) else panic("the grid is full")
}

pub type Floater = bead | boat

// A bead or a boat is known by its spot, which no other shares, and which another tab's edits to
// the rest don't change.
pub type Edit =
  | add(Floater, Point)
  | move(from: Point, to: Point)
  | remove(Point)
  | title(Text)
  | threshold(Int)
  | spool_cm(Int)

pub fn Design.fault_of(self, change: Edit) -> Fault? {
  _ = @after(change).checked() catch fault { return fault }
  none
}

pub fn Design.after(self, change: Edit) -> Sketch {
  var sketch = @sketch()
  match change {
    :add(:bead, spot) => sketch.beads.push(spot)
    :add(:boat, spot) => sketch.boats.push(spot)
    :move(from, to) => {
      sketch.beads = @beads.map(spot => if spot == from { to } else { spot })
      sketch.boats = @boats.map(spot => if spot == from { to } else { spot })
    }
    :remove(gone) => {
      sketch.beads.retain(spot => spot != gone)
      sketch.boats.retain(spot => spot != gone)
    }
    :title(title) => sketch.title = title
    :threshold(threshold) => sketch.threshold = threshold
    :spool_cm(spool_cm) => sketch.spool_cm = spool_cm
  }

  sketch
}
