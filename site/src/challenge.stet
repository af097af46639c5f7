// A puzzle that can be shared, because its maker's wire has been seen to win it.
import json { Json }
import ./design { Design }
import ./dish { Point, centimeter }
import ./link { Contents }
import ./wire { Wire }

pub type Challenge { pub readonly design: Design, pub readonly hint: Wire }
  // Whoever wrote the link, the hint runs from terminal to terminal on the puzzle's own spool, and
  // wins.
  claim solves(@hint, @design)

pub spec fn solves(wire: Wire, design: Design) -> Bool {
  wire.allowance == design.spool_cm * centimeter
    and wire.is_connected()
    and design.puzzle().is_won_by(wire, :forward)
}

pub fn Challenge.of(design: Design, wire: Wire) -> Challenge? {
  claim (result is not none) == solves(wire, design)
  claim if result is some(made) { made.design == design and made.hint == wire }

  if wire.allowance != design.allowance() or not wire.is_connected() { return none }
  if not design.puzzle().judge(wire, :forward).is_win() { return none }
  Challenge { design, hint: wire }
}

pub fn Challenge.from_code(code: Str) -> Challenge? {
  Contents { sketch, points } = try link.read(code)
  design = sketch.checked() catch _ { return none }
  Challenge.of(design, try Wire.through(points, design.allowance()))
}

pub fn Challenge.code(self) -> Text {
  link.write(Contents { sketch: @design.sketch(), points: @hint.points() })
}

// The maker's length, rounded up to a whole centimeter.
pub fn Challenge.star_cm(self) -> Int {
  claim (result - 1) * centimeter < @hint.length <= result * centimeter

  @hint.length.ceil_div(centimeter)
}

// All that makes two links the same puzzle.
data Identity is Json {
  beads: List<Point>,
  boats: List<Point>,
  threshold: Int,
  spool_cm: Int,
  star_cm: Int,
}

fn Challenge.identity(self) -> Identity {
  Identity {
    beads: in_order(@design.beads),
    boats: in_order(@design.boats),
    threshold: @design.threshold,
    spool_cm: @design.spool_cm,
    star_cm: @star_cm(),
  }
}

fn in_order(spots: [Point]) -> List<Point> {
  claim is_permutation(result, spots)

  spots.sorted_by(spot => (spot.x, spot.y))
}

// What its progress is saved under. This is the whole identity and not a hash of it, so that nobody
// can write a link that takes another puzzle's place.
pub fn Challenge.name(self) -> Text { "shared {json.encode(@identity())}" }

// Two links share their progress only if they're the same puzzle, since a name can be read back,
pub proof fn one_name_is_one_puzzle(a: Challenge, b: Challenge) {
  claim if a.name() == b.name() {
    json.try_decode<Identity>(json.encode(a.identity())) == a.identity() and are_the_same(a, b)
  }

  prove if a.name() == b.name() { json.encode(a.identity()) == json.encode(b.identity()) }
}

// and they do share it if they are.
pub proof fn one_puzzle_has_one_name(a: Challenge, b: Challenge) {
  claim if are_the_same(a, b) { a.name() == b.name() }

  // Sorting hides the order in which the beads were placed, and the boats too.
  one_order(a.design.beads, b.design.beads)
  one_order(a.design.boats, b.design.boats)
}

proof fn one_order(a: [Point], b: [Point]) {
  claim if is_permutation(a, b) { identical(in_order(a), in_order(b)) }

  if is_permutation(a, b) {
    permutation_sorted(in_order(a), in_order(b), (p, q) => p.x < q.x or (p.x == q.x and p.y < q.y))
  }
}

spec fn are_the_same(a: Challenge, b: Challenge) -> Bool {
  is_permutation(a.design.beads, b.design.beads)
    and is_permutation(a.design.boats, b.design.boats)
    and a.design.threshold == b.design.threshold
    and a.design.spool_cm == b.design.spool_cm
    and a.star_cm() == b.star_cm()
}
