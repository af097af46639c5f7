// Slow ways to compare two wires. They check coarse.stet, so they mustn't share any code with it.
import math
import /site/src/dish { Point }
import /site/src/field { Piece }
import /site/src/wire { Wire }

// A slow model of straying. Each spot of either wire, taken every 0.1 mm, is within 1 mm of the
// other wire.
pub fn stay_together(a: Wire, b: Wire) -> Bool { stays_by(a, b) and stays_by(b, a) }

fn stays_by(wire: Wire, other: Wire) -> Bool {
  var last_near = 0
  for Piece { from, to } in wire.pieces {
    count = from.distance_to(to)
    for i in 0..=count {
      x = F64(from.x) + F64((to.x - from.x) * i) / F64(count)
      y = F64(from.y) + F64((to.y - from.y) * i) / F64(count)
      if gap(x, y, other.pieces[last_near]) <= 10.0 { continue }
      last_near = other.pieces.find_where(piece => gap(x, y, piece) <= 10.0) else return false
    }
  }

  true
}

fn gap(x: F64, y: F64, piece: Piece) -> F64 {
  (right, down) = (x - F64(piece.from.x), y - F64(piece.from.y))
  (width, height) = (F64(piece.to.x - piece.from.x), F64(piece.to.y - piece.from.y))
  part = ((right * width + down * height) / (width * width + height * height)).clamp(0.0, 1.0)
  (right - part * width).hypot(down - part * height)
}

// How many half turns the wire makes round a spot, to the nearest. They count against each other if
// they go opposite ways.
pub fn half_turns(wire: Wire, spot: Point) -> Int {
  swept = wire.pieces.sum(piece => {
    (ax, ay) = (piece.from.x - spot.x, piece.from.y - spot.y)
    (bx, by) = (piece.to.x - spot.x, piece.to.y - spot.y)
    F64(ax * by - ay * bx).atan2(F64(ax * bx + ay * by))
  })

  (swept / math.pi).round().to_int() else panic("it's a number")
}
