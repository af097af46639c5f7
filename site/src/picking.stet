// Which bead or boat a press picks up. It goes by the picture as it is once it has come to rest.
import ./camera { project }
import ./dish { Point }
import ./figures
import ./puzzle { Bead, Boat }
import ./scene { Scene }

// This is less than the gap that a puzzle keeps, so no ring reaches a spot where another may stand.
// A lifted bead or a tipped boat is drawn away from its ring, and can be taken from such a spot.
const grab_distance = 120

// A fold's outline, and the pixels that it touches, reach about this far beyond its edges.
const fringe = 2.5

// Something that can be picked up, and the point of the dish that it seems to be at.
data Handle { spot: Point, seen_at: Point }

// A press takes what it's on, or else the nearest ring or lifted bead. One that only comes near a
// tipped boat takes that last, since the boat may lie over another's ring.
pub fn floater_at(shown: Scene, hand: Point) -> Point? {
  if drawn_on_top(shown, hand) is some(spot) { return spot }

  (beads, boats) = (shown.outcome.beads, shown.outcome.boats)
  spots = beads.map(bead => bead.spot) + boats.map(boat => boat.spot)
  rings = spots.map(spot => Handle { spot, seen_at: spot })
  lifted = beads.filter(bead => shown.lift_of(bead) > 0.0).map(lifted_handle)
  if nearest(hand, rings + lifted) is some(spot) { return spot }

  nearest(hand, boats.filter(boat => shown.heel_of(boat) > 0.0).map(tipped_handle))
}

// This has to follow the order of `paint` and `paint_surface` in paint/picture.stet. Beads are over
// tipped boats, those are over upright ones, and of two alike the later is on top.
fn drawn_on_top(shown: Scene, hand: Point) -> Point? {
  bead = shown.outcome.beads.last_where(bead => bead_covers(bead, shown.lift_of(bead), hand))
  if bead is some(front) { return front.spot }

  boats = shown.outcome.boats.sorted_by(boat => shown.heel_of(boat) > 0.0)
  boats.last_where(boat => boat_covers(boat, shown.heel_of(boat), hand))?.spot
}

fn bead_covers(bead: Bead, lift: F64, point: Point) -> Bool {
  ((x, y), (middle_x, middle_y)) = (project(point), figures.middle_of(bead, lift))
  (x - middle_x).hypot(y - middle_y) <= figures.radius_at(lift)
}

fn boat_covers(boat: Boat, heel: F64, point: Point) -> Bool {
  ((x, y), (keel_x, keel_y, angle)) = (project(point), figures.pose_of(boat, heel))
  across = (x - keel_x) * angle.cos() + (y - keel_y) * angle.sin()
  down = (y - keel_y) * angle.cos() - (x - keel_x) * angle.sin()
  figures.folds.any(((_, corners)) => encloses(corners, across, down))
}

// A fold is convex, so a place inside it is on the same side of every edge.
fn encloses(corners: [(Int, Int)], x: F64, y: F64) -> Bool {
  sides = List.filled_by(corners.size, i => {
    ((from_x, from_y), (to_x, to_y)) = (corners[i], corners[(i + 1) % corners.size])
    (right, down) = (F64(to_x - from_x), F64(to_y - from_y))
    (right * (y - F64(from_y)) - down * (x - F64(from_x))) / right.hypot(down)
  })

  sides.all(side => side >= -fringe) or sides.all(side => side <= fringe)
}

fn lifted_handle(bead: Bead) -> Handle {
  (x, y) = figures.middle_of(bead, 1.0)
  Handle { spot: bead.spot, seen_at: point_behind(x, y) }
}

fn tipped_handle(boat: Boat) -> Handle {
  (x, y, angle) = figures.pose_of(boat, 1.0)
  (right, up) = (figures.boat_middle * angle.sin(), figures.boat_middle * angle.cos())
  Handle { spot: boat.spot, seen_at: point_behind(x + right, y - up) }
}

// The point of the dish that this place in the picture is in front of.
fn point_behind(x: F64, y: F64) -> Point { Point.nearest(x, y / camera.tilt) }

// The spot of whatever is nearest the hand, if that's in reach.
fn nearest(hand: Point, handles: [Handle]) -> Point? {
  in_reach = handles.filter(handle => handle.seen_at.is_within(grab_distance, hand))
  in_reach.min_by(handle => handle.seen_at.distance_to(hand))?.spot
}
