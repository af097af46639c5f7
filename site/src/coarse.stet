// A wire with fewer points, all on a link's grid, that follows the maker's closely.
import ./dish { Point, first_terminal, pythagoras }
import ./field { Piece }
import ./link { grid }
import ./wire { Wire }

// A hint strays less than this from the maker's wire.
pub const most_stray = 10

// A corner of the coarse wire. It stands for the place that the maker's had reached after `at`
// pieces.
pub data Corner { point: Point, at: Size }

// The corners from terminal to terminal, each as far along as it can be from the one before.
pub fn corners_of(wire: Wire, stray: Int) -> List<Corner>? {
  var last = Corner { point: first_terminal, at: 0 }, corners: List<Corner> = [last]
  while last.at < wire.pieces.size {
    last = try corner_after(last, wire, stray)
    corners.push(last)
  }

  corners
}

fn corner_after(last: Corner, wire: Wire, stray: Int) -> Corner? {
  var furthest: Corner? = none
  for at in last.at..wire.pieces.size {
    next = Corner { point: snapped(wire.pieces[at].to), at: at + 1 }

    // However many pieces end at one point of the grid, only the last of them is tried.
    stays = wire.pieces.get(next.at) is some(piece) and snapped(piece.to) == next.point
    if stays or next.point == last.point { continue }
    if not can_join(last, next, wire, stray) { break }
    furthest = next
  }

  furthest
}

// The nearest point of the grid, or the next one in if that's over the rim.
fn snapped(point: Point) -> Point {
  nearest = Point(rounded(point.x), rounded(point.y))
  if nearest.is_in_dish() { nearest } else { Point(point.x / grid * grid, point.y / grid * grid) }
}

fn rounded(coordinate: Int) -> Int { (coordinate + grid / 2).floor_div(grid) * grid }

// Whether one straight piece between these corners can stand for the wire between them.
pub fn can_join(from: Corner, to: Corner, wire: Wire, stray: Int) -> Bool {
  claim if result and stray == most_stray {
    from.point != to.point
      and from.at < to.at <= wire.pieces.size
      and keeps_to(Piece { from: from.point, to: to.point }, wire.pieces[from.at..to.at])
  }

  if from.point == to.point or not (from.at < to.at <= wire.pieces.size) { return false }
  chord = Piece { from: from.point, to: to.point }
  run = wire.pieces[from.at..to.at]
  from.point.is_nearer_than(stray, run[0].from)
    and to.point.is_nearer_than(stray, run[run.size - 1].to)
    and run.all(piece => is_beside(chord, piece.to, stray) and heads_along(chord, piece))
}

fn is_beside(chord: Piece, point: Point, stray: Int) -> Bool {
  claim if result and stray == most_stray { passes_near(chord, point) }

  reach = Piece { from: chord.from, to: point }
  along = dot(chord, reach)

  // The chord's nearest place is one of its ends, or else straight across from the point.
  spec whole = dot(chord, chord)
  prove if point.is_nearer_than(10, chord.from) { is_near_at(chord, 0, 1, point) }
  prove if point.is_nearer_than(10, chord.to) { is_near_at(chord, 1, 1, point) }
  prove if 0 < along < whole and cross(chord, reach) * cross(chord, reach) < 100 * whole {
    is_near_at(chord, along, whole, point)
  } by {
    straight_across(
      chord.to.x - chord.from.x,
      chord.to.y - chord.from.y,
      point.x - chord.from.x,
      point.y - chord.from.y,
    )
  }

  if along <= 0 { return point.is_nearer_than(stray, chord.from) }
  if along >= dot(chord, chord) { return point.is_nearer_than(stray, chord.to) }
  cross(chord, reach) * cross(chord, reach) < stray * stray * dot(chord, chord)
}

// Nearness alone would lose a tiny coil, or a strand that doubles back on itself. So a piece has to
// head within 45° of its chord, unless it's too small for the grid to show.
fn heads_along(chord: Piece, piece: Piece) -> Bool {
  seen = Piece { from: snapped(piece.from), to: snapped(piece.to) }
  seen.from == seen.to or cross(chord, seen).abs() < dot(chord, seen)
}

fn dot(a: Piece, b: Piece) -> Int {
  (a.to.x - a.from.x) * (b.to.x - b.from.x) + (a.to.y - a.from.y) * (b.to.y - b.from.y)
}

fn cross(a: Piece, b: Piece) -> Int {
  (a.to.x - a.from.x) * (b.to.y - b.from.y) - (a.to.y - a.from.y) * (b.to.x - b.from.x)
}

// The wire through these corners, if it follows the maker's and fits the same spool.
pub fn laid(corners: [Corner], wire: Wire) -> Wire? {
  claim if result is some(hint) { follows(hint, wire) }

  if corners.first() != (Corner { point: first_terminal, at: 0 }) { return none }
  if corners.last()?.at != wire.pieces.size { return none }
  for i in 1..corners.size {
    if not can_join(corners[i - 1], corners[i], wire, most_stray) { return none }
  }

  hint = try Wire.through(corners[1..].map(corner => corner.point), wire.allowance)
  prove are_matched(hint, wire, corners)
  hint
}

// The whole wire can be cut into runs, so that each piece of the hint keeps to the next run in
// turn.
pub spec fn follows(hint: Wire, wire: Wire) -> Bool {
  any cuts: [Corner] { are_matched(hint, wire, cuts) }
}

spec fn are_matched(hint: Wire, wire: Wire, cuts: [Corner]) -> Bool {
  cuts.size == hint.pieces.size + 1
    and cuts[0].at == 0
    and cuts[cuts.size - 1].at == wire.pieces.size
    and every i in 0..hint.pieces.size {
      cuts[i].at < cuts[i + 1].at <= wire.pieces.size
        and keeps_to(hint.pieces[i], wire.pieces[cuts[i].at..cuts[i + 1].at])
    }
}

// They start within 1 mm of each other, and end so, and the run is never further than that from the
// chord in between.
spec fn keeps_to(chord: Piece, run: [Piece]) -> Bool {
  not run.is_empty()
    and pythagoras(chord.from, run[0].from) <= 10 * 10
    and pythagoras(chord.to, run[run.size - 1].to) <= 10 * 10
    and every piece in run { passes_near(chord, piece.to) }
}

spec fn passes_near(chord: Piece, point: Point) -> Bool {
  any part: Int {
    any whole: Int { is_near_at(chord, part, whole, point) }
  }
}

// The place that's `part / whole` of the way along the chord is within 1 mm of the point.
spec fn is_near_at(chord: Piece, part: Int, whole: Int, point: Point) -> Bool {
  across = whole * (point.x - chord.from.x) - part * (chord.to.x - chord.from.x)
  down = whole * (point.y - chord.from.y) - part * (chord.to.y - chord.from.y)
  0 <= part <= whole and whole > 0 and across * across + down * down <= 10 * 10 * whole * whole
}

// The cross product measures how far (x, y) is from the line through (width, height).
proof fn straight_across(width: Int, height: Int, x: Int, y: Int) {
  spec whole = width * width + height * height
  spec part = width * x + height * y
  spec aside = width * y - height * x
  spec across = whole * x - part * width
  spec down = whole * y - part * height
  claim if aside * aside < 100 * whole { across * across + down * down <= 100 * whole * whole }

  // This is Lagrange's identity.
  prove across * across + down * down == aside * aside * whole
}
