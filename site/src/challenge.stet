// A puzzle that can be shared, because its maker's wire has been seen to win it.
import json { Json }
import ./design { Design }
import ./dish { Point, centimeter }
import ./link { Contents }
import ./wire { Wire }

pub type Challenge { pub readonly design: Design, pub readonly hint: Wire }
  // Whoever wrote the link, the hint runs from terminal to terminal on the puzzle's own spool, and
  // wins.
  claim solves(@hint, @design)

pub spec fn solves(wire: Wire, design: Design) -> Bool {
  wire.allowance == design.spool_cm * centimeter
    and wire.is_connected()
    and design.puzzle().is_won_by(wire, :forward)
}

pub fn Challenge.of(design: Design, wire: Wire) -> Challenge? {
  claim (result is not none) == solves(wire, design)
  claim if result is some(made) { made.design == design and made.hint == wire }

  if wire.allowance != design.allowance() or not wire.is_connected() { return none }
  if not design.puzzle().judge(wire, :forward).is_win() { return none }
  Challenge { design, hint: wire }
}

pub fn Challenge.from_code(code: Str) -> Challenge? {
  Contents { sketch, points } = try link.read(code)
  design = sketch.checked() catch _ { return none }
  Challenge.of(design, try Wire.through(points, design.allowance()))
}

pub fn Challenge.code(self) -> Text {
  link.write(Contents { sketch: @design.sketch(), points: @hint.points() })
}

// The maker's length, rounded up to a whole centimeter.
pub fn Challenge.star_cm(self) -> Int {
  claim (result - 1) * centimeter < @hint.length <= result * centimeter

  @hint.length.ceil_div(centimeter)
}

// All that makes two links the same puzzle.
data Identity is Json {
  beads: List<Point>,
  boats: List<Point>,
  threshold: Int,
  spool_cm: Int,
  star_cm: Int,
}

fn Challenge.identity(self) -> Identity {
  Identity {
    beads: in_order(@design.beads),
    boats: in_order(@design.boats),
    threshold: @design.threshold,
    spool_cm: @design.spool_cm,
    star_cm: @star_cm(),
  }
}

fn in_order(spots: [Point]) -> List<Point> { spots.sorted_by(spot => (spot.x, spot.y)) }

// What its progress is saved under. This is the whole identity and not a hash of it, so that nobody
// can write a link that takes another puzzle's place.
pub fn Challenge.name(self) -> Text { "shared {json.encode(@identity())}" }
