// The beads and the paper boats.
import browser
import ./shapes { Pen, circle, fill, fill_blend, flat_circle, stroke }
import /site/src/camera { project }
import /site/src/design { furthest_out }
import /site/src/dish { Point }
import /site/src/gloss
import /site/src/layout { Box }
import /site/src/motion
import /site/src/puzzle { Bead, Boat, berth }
import /site/src/liquid { calm_limit }

const bead_radius = 36.0

// How far an upright boat's middle is above its keel.
const boat_middle = 37.0

// A fold's outline, and the pixels that it touches, reach about this far beyond its edges.
const fringe = 2.5

// The faces of a folded boat from back to front, each with its shade of paper and its corners.
const folds: List<(Text, List<(Int, Int)>)> = [
  ("#8f887a", [(-84, -40), (84, -40), (0, -14)]),
  ("#fffdf6", [(0, -88), (-46, -28), (0, -20)]),
  ("#d9d3c4", [(0, -88), (46, -28), (0, -20)]),
  ("#efe9da", [(-84, -40), (0, -24), (-48, 14)]),
  ("#b9b2a1", [(84, -40), (0, -24), (48, 14)]),
  ("#ddd6c5", [(-48, 14), (0, -24), (48, 14)]),
  ("#3f9a98", [(-56, 2), (56, 2), (48, 14), (-48, 14)]),
]

fn spike_tops(strength: Int) -> F64 { gloss.summit_of(motion.size_of(strength - calm_limit)) }

// The ring that marks a bead's spot.
pub fn paint_mark(pen: Pen, bead: Bead) {
  (x, y) = project(bead.spot)
  flat_circle(pen, x, y, 62.0)
  stroke(pen, "rgb(255 200 80 / 0.7)", 4.0)
}

// The ring inside which a boat needs calm. It's red if the wire would tip the boat.
pub fn paint_berth(pen: Pen, boat: Boat) {
  (x, y) = project(boat.spot)
  flat_circle(pen, x, y, F64(berth))
  fill(pen, if boat.is_tipped { "rgb(255 90 70 / 0.35)" } else { "rgb(150 220 220 / 0.1)" })
  stroke(pen, if boat.is_tipped { "#ff7a66" } else { "rgb(150 220 220 / 0.6)" }, 4.0)
}

// How far out beads and boats may stand.
pub fn paint_bounds(pen: Pen) {
  flat_circle(pen, 0.0, 0.0, F64(furthest_out))
  stroke(pen, "rgb(255 217 112 / 0.75)", 6.0, dashes: [14.0, 24.0])
}

// The ring around the one that's chosen, which is red where it can't be put down.
pub fn paint_choice(pen: Pen, spot: Point, is_misplaced: Bool) {
  (x, y) = project(spot)
  flat_circle(pen, x, y, 108.0)
  stroke(pen, if is_misplaced { "#ff5a46" } else { "#fff" }, 9.0)
}

// `lift` runs from 0, in the pool, to 1, on top of the spikes.
fn middle_of(bead: Bead, lift: F64) -> (F64, F64) {
  project(bead.spot, altitude: 14.0 + lift * (spike_tops(bead.strength) + 14.0))
}

// The point of the dish that a lifted bead is in front of, as the player sees it.
pub fn point_behind_lifted(bead: Bead) -> Point {
  (x, y) = middle_of(bead, 1.0)
  Point.nearest(x, y / camera.tilt)
}

// Where a bead comes to rest in the picture, with a little room around it.
pub fn bead_box(bead: Bead, is_on: Bool) -> Box {
  (x, y) = middle_of(bead, if is_on and bead.is_lifted { 1.0 } else { 0.0 })
  Box { x, y, width: 2.0 * bead_radius + 24.0, height: 2.0 * bead_radius + 24.0 }
}

// Where an upright boat's folds are in the picture.
pub fn boat_box(boat: Boat) -> Box {
  (x, y) = project(boat.spot)
  Box { x, y: y - boat_middle, width: 168.0, height: 102.0 }
}

fn radius_at(lift: F64) -> F64 { bead_radius + 6.0 * lift }

// Whether the bead is in front of this point of the dish.
pub fn bead_covers(bead: Bead, lift: F64, point: Point) -> Bool {
  ((x, y), (middle_x, middle_y)) = (project(point), middle_of(bead, lift))
  (x - middle_x).hypot(y - middle_y) <= radius_at(lift)
}

pub fn paint_bead(pen: Pen, bead: Bead, lift: F64) {
  (x, y) = middle_of(bead, lift)
  if lift > 0.0 {
    circle(pen, x, y, 150.0)
    halo = pen.create_radial_gradient(x, y, bead_radius, x, y, 150)
    fill_blend(pen, halo, [
      "rgb(255 200 80 / {0.6 * lift})",
      "rgb(255 170 50 / {0.15 * lift})",
      "rgb(255 170 50 / 0)",
    ])
  }

  circle(pen, x, y, radius_at(lift))
  shine = pen.create_radial_gradient(x - 13.0, y - 15.0, 3, x - 4.0, y - 4.0, 1.3 * bead_radius)
  if lift > 0.5 {
    fill_blend(pen, shine, ["#fff", "#ffe27a", "#ffb81f", "#d97a06"])
  } else {
    fill_blend(pen, shine, ["#fff3d0", "#dd9f2e", "#a8640f", "#4d2a05"])
  }
}

// Where a boat's keel is in the picture, and how far it's turned about there. `heel` runs from 0,
// upright, to 1, thrown on its side by the spikes.
fn pose_of(boat: Boat, heel: F64) -> (F64, F64, F64) {
  (x, y) = project(boat.spot, altitude: heel * (0.6 * spike_tops(boat.strength) + 60.0))
  (x, y, if boat.spot.x < 0 { -1.9 * heel } else { 1.9 * heel })
}

// The point of the dish that the middle of a tipped boat is in front of.
pub fn point_behind_tipped(boat: Boat) -> Point {
  (x, y, angle) = pose_of(boat, 1.0)
  Point.nearest(x + boat_middle * angle.sin(), (y - boat_middle * angle.cos()) / camera.tilt)
}

// Whether the boat's paper is in front of this point of the dish.
pub fn boat_covers(boat: Boat, heel: F64, point: Point) -> Bool {
  ((x, y), (keel_x, keel_y, angle)) = (project(point), pose_of(boat, heel))
  across = (x - keel_x) * angle.cos() + (y - keel_y) * angle.sin()
  down = (y - keel_y) * angle.cos() - (x - keel_x) * angle.sin()
  folds.any(((_, corners)) => encloses(corners, across, down))
}

// A fold is convex, so a place inside it is on the same side of every edge.
fn encloses(corners: [(Int, Int)], x: F64, y: F64) -> Bool {
  sides = List.filled_by(corners.size, i => {
    ((from_x, from_y), (to_x, to_y)) = (corners[i], corners[(i + 1) % corners.size])
    (right, down) = (F64(to_x - from_x), F64(to_y - from_y))
    (right * (y - F64(from_y)) - down * (x - F64(from_x))) / right.hypot(down)
  })

  sides.all(side => side >= -fringe) or sides.all(side => side <= fringe)
}

pub fn paint_boat(pen: Pen, boat: Boat, heel: F64) {
  (x, y, angle) = pose_of(boat, heel)
  pen.save()
  pen.translate(x, y)
  pen.rotate(angle)
  for (shade, corners) in folds {
    pen.begin_path()
    for (across, down) in corners { pen.line_to(across, down) }
    pen.close_path()
    fill(pen, shade)
    stroke(pen, shade, 1.5)
    fill(pen, "rgb(230 70 50 / {0.4 * heel})")
  }

  pen.restore()
}
