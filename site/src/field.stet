// The magnetic field that a wire makes at the surface of the liquid.
//
// Each piece's share is cut to a whole number before it's added. Sums of whole numbers don't
// depend on their order, so reversing the current negates the field exactly.
import ./dish { Point }

// How far the wire lies below the surface.
const depth = 90.0

// Fields are counted in units so fine that cutting a thousand shares loses under 0.01 mT.
const millitesla = 100_000

// The current is such that a long straight strand makes this field directly above it.
const above_one_strand = F64(10 * millitesla)

// No straight piece makes more than a long strand does, so this bound is never reached.
const largest_share = 20 * millitesla

// z points up out of the dish.
pub data Field { x: Int = 0, y: Int = 0, z: Int = 0 }

// A field's strength in tenths of a millitesla. The page shows this very number, and judges by it.
pub type Strength = Int where it >= 0

// The same before it's cut to a whole tenth, for a search that has to feel small changes.
pub fn Field.uncut_strength(self) -> F64 {
  F64(@x * @x + @y * @y + @z * @z).sqrt() / F64(millitesla / 10)
}

pub type Current = forward | backward

pub fn Current.flipped(self) -> Current {
  if self == :forward { :backward } else { :forward }
}

// The Biot-Savart law, in its closed form for a straight piece of wire.
fn biot_savart(from: Point, to: Point, spot: Point) -> Field {
  (ax, ay) = (F64(from.x - spot.x), F64(from.y - spot.y))
  (bx, by) = (F64(to.x - spot.x), F64(to.y - spot.y))
  a = (ax * ax + ay * ay + depth * depth).sqrt()
  b = (bx * bx + by * by + depth * depth).sqrt()
  dot = ax * bx + ay * by + depth * depth
  scale = above_one_strand * depth / 2.0 * (a + b) / (a * b * (a * b + dot))
  Field {
    x: whole(scale * depth * (by - ay)),
    y: whole(scale * depth * (ax - bx)),
    z: whole(scale * (ax * by - ay * bx)),
  }
}

fn whole(exact: F64) -> Int { exact.to_int_clamped(-largest_share, largest_share) }

spec fn are_opposite(a: Field, b: Field) -> Bool { a.x == -b.x and a.y == -b.y and a.z == -b.z }

// One piece's share of the field. It's always worked out from the same end of the piece, so that
// it's rounded alike whichever way the current runs.
fn share(from: Point, to: Point, spot: Point) -> Field {
  if from == to { return Field {} }
  if from.x < to.x or (from.x == to.x and from.y < to.y) { return biot_savart(from, to, spot) }
  opposite = biot_savart(to, from, spot)
  Field { x: -opposite.x, y: -opposite.y, z: -opposite.z }
}

// Two strands that lie together and run in opposite directions cancel everywhere.
pub proof fn opposite_strands_cancel(a: Point, b: Point, spot: Point) {
  claim are_opposite(share(a, b, spot), share(b, a, spot))
}

// A straight stretch of wire.
pub data Piece { from: Point, to: Point }

pub fn Piece.field_at(self, current: Current, spot: Point) -> Field {
  match current {
    :forward => share(@from, @to, spot)
    :backward => share(@to, @from, spot)
  }
}

spec data Total { x: Int, y: Int, z: Int }

// The field is summed from every piece of the wire.
spec fn total(pieces: [Piece], current: Current, spot: Point) -> Total {
  Total {
    x: pieces.sum(piece => piece.field_at(current, spot).x),
    y: pieces.sum(piece => piece.field_at(current, spot).y),
    z: pieces.sum(piece => piece.field_at(current, spot).z),
  }
}

pub spec fn summed_strength(pieces: [Piece], current: Current, spot: Point) -> Int {
  Total { x, y, z } = total(pieces, current, spot)

  // `isqrt` needs an Int. The cap is at 30 teslas, which no spool comes near.
  min(x * x + y * y + z * z, Int.max_value()).isqrt() / (millitesla / 10)
}

pub fn strength_at(pieces: [Piece], current: Current, spot: Point) -> Strength {
  claim result == summed_strength(pieces, current, spot)

  var x = 0, y = 0, z = 0
  for piece in pieces {
    part = piece.field_at(current, spot)
    x += part.x
    y += part.y
    z += part.z
  }

  (x * x + y * y + z * z).isqrt() / (millitesla / 10)
}

// Reversing the current really does turn the field round.
pub proof fn reversal_negates_field(pieces: [Piece], spot: Point) {
  spec forward = total(pieces, :forward, spot)
  spec backward = total(pieces, :backward, spot)
  claim forward.x == -backward.x and forward.y == -backward.y and forward.z == -backward.z
}

pub proof fn reversal_keeps_strength(pieces: [Piece], spot: Point) {
  claim summed_strength(pieces, :forward, spot) == summed_strength(pieces, :backward, spot)

  reversal_negates_field(pieces, spot)
}
