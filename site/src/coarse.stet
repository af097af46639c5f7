// A wire with fewer points, all on a link's grid, that follows the maker's closely.
import ./dish { Point, first_terminal }
import ./field { Piece }
import ./link { grid }
import ./wire { Wire }

// A hint strays less than this from the maker's wire.
pub const most_stray = 10

// A corner of the coarse wire. It stands for the place that the maker's had reached after `at`
// pieces.
pub data Corner { point: Point, at: Size }

// The corners from terminal to terminal, each as far along as it can be from the one before.
pub fn corners_of(wire: Wire, stray: Int) -> List<Corner>? {
  var last = Corner { point: first_terminal, at: 0 }, corners: List<Corner> = [last]
  while last.at < wire.pieces.size {
    last = try corner_after(last, wire, stray)
    corners.push(last)
  }

  corners
}

fn corner_after(last: Corner, wire: Wire, stray: Int) -> Corner? {
  var furthest: Corner? = none
  for at in last.at..wire.pieces.size {
    next = Corner { point: snapped(wire.pieces[at].to), at: at + 1 }

    // However many pieces end at one point of the grid, only the last of them is tried.
    stays = wire.pieces.get(next.at) is some(piece) and snapped(piece.to) == next.point
    if stays or next.point == last.point { continue }
    if not can_join(last, next, wire, stray) { break }
    furthest = next
  }

  furthest
}

// The nearest point of the grid, or the next one in if that's over the rim.
fn snapped(point: Point) -> Point {
  nearest = Point(rounded(point.x), rounded(point.y))
  if nearest.is_in_dish() { nearest } else { Point(point.x / grid * grid, point.y / grid * grid) }
}

fn rounded(coordinate: Int) -> Int { (coordinate + grid / 2).floor_div(grid) * grid }

// Whether one straight piece between these corners can stand for the wire between them.
pub fn can_join(from: Corner, to: Corner, wire: Wire, stray: Int) -> Bool {
  if from.point == to.point or not (from.at < to.at <= wire.pieces.size) { return false }
  chord = Piece { from: from.point, to: to.point }
  run = wire.pieces[from.at..to.at]
  from.point.is_nearer_than(stray, run[0].from)
    and to.point.is_nearer_than(stray, run[run.size - 1].to)
    and run.all(piece => is_beside(chord, piece.to, stray) and heads_along(chord, piece))
}

fn is_beside(chord: Piece, point: Point, stray: Int) -> Bool {
  reach = Piece { from: chord.from, to: point }
  along = dot(chord, reach)
  if along <= 0 { return point.is_nearer_than(stray, chord.from) }
  if along >= dot(chord, chord) { return point.is_nearer_than(stray, chord.to) }
  cross(chord, reach) * cross(chord, reach) < stray * stray * dot(chord, chord)
}

// Nearness alone would lose a tiny coil, or a strand that doubles back on itself. So a piece has to
// head within 45° of its chord, unless it's too small for the grid to show.
fn heads_along(chord: Piece, piece: Piece) -> Bool {
  seen = Piece { from: snapped(piece.from), to: snapped(piece.to) }
  seen.from == seen.to or cross(chord, seen).abs() < dot(chord, seen)
}

fn dot(a: Piece, b: Piece) -> Int {
  (a.to.x - a.from.x) * (b.to.x - b.from.x) + (a.to.y - a.from.y) * (b.to.y - b.from.y)
}

fn cross(a: Piece, b: Piece) -> Int {
  (a.to.x - a.from.x) * (b.to.y - b.from.y) - (a.to.y - a.from.y) * (b.to.x - b.from.x)
}

// The wire through these corners, if it follows the maker's and fits the same spool.
pub fn laid(corners: [Corner], wire: Wire) -> Wire? {
  if corners.first() != (Corner { point: first_terminal, at: 0 }) { return none }
  if corners.last()?.at != wire.pieces.size { return none }
  for i in 1..corners.size {
    if not can_join(corners[i - 1], corners[i], wire, most_stray) { return none }
  }

  Wire.through(corners[1..].map(corner => corner.point), wire.allowance)
}
