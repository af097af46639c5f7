// Cutting corners changes the field a little, which loses a narrow win. This moves a coarse wire's
// corners to get it back, and that doesn't lengthen the link. It only proposes: the wire that comes
// of it is judged like any other.
import ./coarse { Corner, can_join, most_stray }
import ./dish { Point, grains_per_unit }
import ./field { Field, Piece }
import ./link { grid }
import ./liquid { calm_limit, sites }
import ./puzzle { Puzzle, berth }
import ./wire { Wire }

// A search that hasn't won after this many passes along the wire is given up.
const most_passes = 12

// A millimeter of wire too many counts as much as missing a reading by this many tenths of a mT.
const millimeter_weight = 1.0

// A spot that's judged, and the field there.
data Probe { spot: Point, is_bead: Bool, field: Field = Field {} }

// What some pieces come to, and what they have to.
data Tally { probes: List<Probe>, threshold: Int, grains_left: Int }

fn Tally.new(puzzle: Puzzle, most_length: Int) -> Tally {
  rings = sites.filter(site => puzzle.boats.any(boat => site.is_within(berth, boat)))
  probes = puzzle.beads.map(spot => Probe { spot, is_bead: true })
    + (puzzle.boats + rings).map(spot => Probe { spot, is_bead: false })
  Tally { probes, threshold: puzzle.threshold, grains_left: most_length * grains_per_unit }
}

// Counts in the wire through these points, or with `times` of -1, takes it out.
fn Tally.count(edit self, points: [Point], times: Int = 1) {
  for i in 1..points.size {
    piece = Piece { from: points[i - 1], to: points[i] }
    @grains_left -= times * piece.from.grains_to(piece.to)
    for edit probe in @probes {
      Field { x, y, z } = piece.field_at(:forward, probe.spot)
      probe.field.x += times * x
      probe.field.y += times * y
      probe.field.z += times * z
    }
  }
}

// How far it is from winning with the star, which is 0 once it does.
fn Tally.shortfall(self) -> F64 {
  // A reading is cut to a whole tenth, so it passes a limit only at the next one.
  misses = @probes.sum(probe => {
    strength = probe.field.uncut_strength()
    miss = if probe.is_bead {
      F64(@threshold + 1) - strength
    } else {
      strength - F64(calm_limit + 1)
    }

    squared_excess(miss)
  })

  misses + squared_excess(millimeter_weight * F64(-@grains_left) / F64(10 * grains_per_unit))
}

fn squared_excess(excess: F64) -> F64 {
  if excess > 0.0 { excess * excess } else { 0.0 }
}

// These corners of the wire, moved until they win the puzzle within `most_length`, if they can be.
pub fn toward_win(
  take corners: List<Corner>,
  wire: Wire,
  puzzle: Puzzle,
  most_length: Int,
) -> List<Corner> {
  var tally = Tally(puzzle, most_length)
  tally.count(corners.map(corner => corner.point))
  for _ in 0..most_passes {
    before = tally.shortfall()
    for i in 1..corners.size - 1 {
      if tally.shortfall() == 0.0 { return corners }
      corners[i] = bettered(corners[i - 1], corners[i], corners[i + 1], wire, edit tally)
    }

    if tally.shortfall() == before { break }
  }

  corners
}

// The best of a corner and the places around it that still follow the wire.
fn bettered(last: Corner, corner: Corner, next: Corner, wire: Wire, edit tally: Tally) -> Corner {
  var without = tally, best = corner
  without.count([last.point, corner.point, next.point], times: -1)
  for i in 0..9 {
    point = corner.point.moved(F64(grid * (i % 3 - 1)), F64(grid * (i / 3 - 1)))
    moved = Corner { ..corner, point }
    follows = can_join(last, moved, wire, most_stray) and can_join(moved, next, wire, most_stray)
    if not follows or not point.is_in_dish() { continue }

    var tried = without
    tried.count([last.point, point, next.point])
    if tried.shortfall() < tally.shortfall() { (tally, best) = (tried, moved) }
  }

  best
}
