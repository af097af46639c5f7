// A puzzle that can be shared, because its maker's wire has been seen to win it.
import json { Json }
import ./coarse
import ./design { Design }
import ./dish { Point, centimeter }
import ./link { Contents }
import ./nudge
import ./wire { Wire }

// A coarse hint comes with the maker's star. Any other is the maker's own wire.
pub type Challenge { pub readonly design: Design, pub readonly hint: Wire, stated_star_cm: Int? }
  // Whoever wrote the link, the hint runs from terminal to terminal on the puzzle's own spool, and
  // wins.
  claim solves(@hint, @design)
  claim if @stated_star_cm is some(star) { suits_star(@hint, @design, star) }

pub spec fn solves(wire: Wire, design: Design) -> Bool {
  wire.allowance == design.spool_cm * centimeter
    and wire.is_connected()
    and design.puzzle().is_won_by(wire, :forward)
}

// A coarse hint earns a star that the spool has room for, and its link can spell it.
spec fn suits_star(hint: Wire, design: Design, star_cm: Int) -> Bool {
  hint.length <= star_cm * centimeter
    and star_cm <= design.spool_cm
    and every piece in hint.pieces { link.is_on_grid(piece.to) }
}

pub fn Challenge.of(design: Design, wire: Wire) -> Challenge? {
  claim (result is not none) == solves(wire, design)
  claim if result is some(made) { made.design == design and made.hint == wire }
  claim if result is some(made) { made.has_star_for(wire) }

  if wire.allowance != design.allowance() or not wire.is_connected() { return none }
  if not design.puzzle().judge(wire, :forward).is_win() { return none }
  Challenge { design, hint: wire, stated_star_cm: none }
}

fn Challenge.of_coarse(design: Design, hint: Wire, star_cm: Int) -> Challenge? {
  claim (result is not none) == (solves(hint, design) and suits_star(hint, design, star_cm))
  claim if result is some(made) {
    made.design == design and made.hint == hint and made.star_cm() == star_cm
  }

  if not (hint.length.ceil_div(centimeter) <= star_cm <= design.spool_cm) { return none }
  if not hint.pieces.all(piece => link.is_on_grid(piece.to)) { return none }
  Challenge { ..try Challenge.of(design, hint), stated_star_cm: star_cm }
}

// The same puzzle with a coarse hint, for a short link. If none is found that wins with the maker's
// star, the hint stays exact.
pub fn Challenge.coarsened(self) -> Challenge {
  claim result.design == @design and result.star_cm() == @star_cm()
  claim result.hint == @hint or coarse.follows(result.hint, @hint)

  // Whichever link a friend gets, it's the same puzzle, with the same progress.
  claim result.name() == @name()

  // A closer fit has more corners, and more room to move each.
  for stray in [coarse.most_stray, 7, 5] {
    corners = coarse.corners_of(@hint, stray) else continue
    nudged = nudge.toward_win(corners, @hint, @design.puzzle(), @star_cm() * centimeter)
    hint = coarse.laid(nudged, @hint) else continue
    if Challenge.of_coarse(@design, hint, @star_cm()) is some(short) { return short }
  }

  self
}

pub fn Challenge.from_code(code: Str) -> Challenge? {
  Contents { sketch, points, star_cm } = try link.read(code)
  design = sketch.checked() catch _ { return none }
  hint = try Wire.through(points, design.allowance())
  if star_cm is some(star) {
    Challenge.of_coarse(design, hint, star)
  } else {
    Challenge.of(design, hint)
  }
}

// This is spelled as the link that it came by was.
pub fn Challenge.code(self) -> Text {
  link.write(Contents {
    sketch: @design.sketch(),
    points: @hint.points(),
    star_cm: @stated_star_cm,
  })
}

// The maker's length, rounded up to a whole centimeter.
pub fn Challenge.star_cm(self) -> Int {
  claim @hint.length <= result * centimeter and result <= @design.spool_cm
  claim if @stated_star_cm is none { (result - 1) * centimeter < @hint.length }

  @stated_star_cm else @hint.length.ceil_div(centimeter)
}

pub spec fn Challenge.has_star_for(self, laid: Wire) -> Bool {
  (@star_cm() - 1) * centimeter < laid.length <= @star_cm() * centimeter
}

// All that makes two links the same puzzle.
data Identity is Json {
  beads: List<Point>,
  boats: List<Point>,
  threshold: Int,
  spool_cm: Int,
  star_cm: Int,
}

fn Challenge.identity(self) -> Identity {
  Identity {
    beads: in_order(@design.beads),
    boats: in_order(@design.boats),
    threshold: @design.threshold,
    spool_cm: @design.spool_cm,
    star_cm: @star_cm(),
  }
}

fn in_order(spots: [Point]) -> List<Point> {
  claim is_permutation(result, spots)

  spots.sorted_by(spot => (spot.x, spot.y))
}

// What its progress is saved under. This is the whole identity and not a hash of it, so that nobody
// can write a link that takes another puzzle's place.
pub fn Challenge.name(self) -> Text { "shared {json.encode(@identity())}" }

// Two links share their progress only if they're the same puzzle, since a name can be read back,
pub proof fn one_name_is_one_puzzle(a: Challenge, b: Challenge) {
  claim if a.name() == b.name() {
    json.try_decode<Identity>(json.encode(a.identity())) == a.identity() and are_the_same(a, b)
  }

  prove if a.name() == b.name() { json.encode(a.identity()) == json.encode(b.identity()) }
}

// and they do share it if they are.
pub proof fn one_puzzle_has_one_name(a: Challenge, b: Challenge) {
  claim if are_the_same(a, b) { a.name() == b.name() }

  // Sorting hides the order in which the beads were placed, and the boats too.
  one_order(a.design.beads, b.design.beads)
  one_order(a.design.boats, b.design.boats)
}

proof fn one_order(a: [Point], b: [Point]) {
  claim if is_permutation(a, b) { identical(in_order(a), in_order(b)) }

  if is_permutation(a, b) {
    permutation_sorted(in_order(a), in_order(b), (p, q) => p.x < q.x or (p.x == q.x and p.y < q.y))
  }
}

spec fn are_the_same(a: Challenge, b: Challenge) -> Bool {
  is_permutation(a.design.beads, b.design.beads)
    and is_permutation(a.design.boats, b.design.boats)
    and a.design.threshold == b.design.threshold
    and a.design.spool_cm == b.design.spool_cm
    and a.star_cm() == b.star_cm()
}
