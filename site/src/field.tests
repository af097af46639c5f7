import math { tau }
import ./dish { middle }

fn strand(y: Int) -> Piece { Piece { from: Point(-4000, y), to: Point(4000, y) } }

fn returning_strand(y: Int) -> Piece { Piece { from: Point(4000, y), to: Point(-4000, y) } }

fn on_circle(radius: F64, step: Int) -> Point {
  angle = tau * F64(step) / 60.0
  Point.nearest(radius * angle.cos(), radius * angle.sin())
}

fn coil(radius: F64, turns: Int) -> List<Piece> {
  List.filled_by(60 * turns, i => Piece {
    from: on_circle(radius, i),
    to: on_circle(radius, i + 1),
  })
}

expect strength_at([], :forward, middle) == 0

test "a long strand makes just under 10 mT above it, and less with distance" {
  expect strength_at([strand(0)], :forward, middle) == 99

  // The spot is 150 from this strand, where it was 90 from the first.
  expect strength_at([strand(120)], :forward, middle) == 59
}

// On a ring's axis, the textbook gives 10 mT * pi * depth * r^2 / (r^2 + depth^2)^1.5.
test "a loop concentrates the field, and each turn adds as much again" {
  expect strength_at(coil(120.0, 1), :forward, middle) == 120
  expect strength_at(coil(120.0, 2), :forward, middle) == 241
  expect strength_at(coil(400.0, 1), :forward, middle) == 65
}

test "nearby strands add when they run together, and nearly cancel when they're opposed" {
  expect strength_at([strand(-10), strand(10)], :forward, middle) == 197
  expect strength_at([strand(-10), returning_strand(10)], :forward, middle) == 21
}

// This adds up dl x r / r^3 over a thousand slivers, and shares nothing with the closed form.
fn integrate(piece: Piece, spot: Point) -> (F64, F64, F64) {
  dx = F64(piece.to.x - piece.from.x) / 1000.0
  dy = F64(piece.to.y - piece.from.y) / 1000.0
  var x = 0.0, y = 0.0, z = 0.0
  for sliver in 0..1000 {
    rx = F64(spot.x - piece.from.x) - dx * (F64(sliver) + 0.5)
    ry = F64(spot.y - piece.from.y) - dy * (F64(sliver) + 0.5)
    weight = 450.0 / (rx * rx + ry * ry + 8100.0).pow(1.5)
    x += weight * dy * 90.0
    y -= weight * dx * 90.0
    z += weight * (dx * ry - dy * rx)
  }

  (x, y, z)
}

fn spread(place: (i8, i8)) -> Point { Point(Int(place.0) * 8, Int(place.1) * 8) }

test "a piece's field matches a slow integration" (from: (i8, i8), to: (i8, i8), spot: (i8, i8)) {
  piece = Piece { from: spread(from), to: spread(to) }
  field = piece.field_at(:forward, spread(spot))
  (x, y, z) = integrate(piece, spread(spot))
  expect (F64(field.x) / F64(millitesla)).is_near(x, 0.001)
  expect (F64(field.y) / F64(millitesla)).is_near(y, 0.001)
  expect (F64(field.z) / F64(millitesla)).is_near(z, 0.001)
}

test "a whole wire's reading matches a slow integration" (corners: List<(i8, i8)>, spot: (i8, i8)) {
  var pieces = List<Piece>(), x = 0.0, y = 0.0, z = 0.0
  for corner in corners {
    piece = Piece { from: pieces.last()?.to else middle, to: spread(corner) }
    part = integrate(piece, spread(spot))
    x += part.0
    y += part.1
    z += part.2
    pieces.push(piece)
  }

  // A reading is cut, and not rounded, to a tenth of a millitesla.
  exact = 10.0 * (x * x + y * y + z * z).sqrt()
  expect -0.05 < exact - F64(strength_at(pieces, :forward, spread(spot))) < 1.05
}

// Each share is cut to a whole number, which loses under 0.01 mT in a thousand pieces.
test "even the shortest pieces that there are add their share" {
  slivers = List.filled_by(1800, i => Piece { from: Point(i - 900, 0), to: Point(i - 899, 0) })
  spot = Point(0, each(0, 120, 700))
  in_one = Piece { from: Point(-900, 0), to: Point(900, 0) }.field_at(:forward, spot)
  shares = slivers.map(sliver => sliver.field_at(:forward, spot))
  for loss in [in_one.y - shares.sum(part => part.y), in_one.z - shares.sum(part => part.z)] {
    expect F64(loss.abs()) / F64(millitesla) < 0.018
  }
}
