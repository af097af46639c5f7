// The beads and the paper boats.
import browser
import ./shapes { Pen, circle, fill, fill_blend, flat_circle, stroke }
import /site/src/camera { project }
import /site/src/design { furthest_out }
import /site/src/dish { Point }
import /site/src/figures { bead_radius, folds, middle_of, pose_of, radius_at }
import /site/src/puzzle { Bead, Boat, berth }

// The ring that marks a bead's spot.
pub fn paint_mark(pen: Pen, bead: Bead) {
  (x, y) = project(bead.spot)
  flat_circle(pen, x, y, 62.0)
  stroke(pen, "rgb(255 200 80 / 0.7)", 4.0)
}

// The ring inside which a boat needs calm. It's red if the wire would tip the boat.
pub fn paint_berth(pen: Pen, boat: Boat) {
  (x, y) = project(boat.spot)
  flat_circle(pen, x, y, F64(berth))
  fill(pen, if boat.is_tipped { "rgb(255 90 70 / 0.35)" } else { "rgb(150 220 220 / 0.1)" })
  stroke(pen, if boat.is_tipped { "#ff7a66" } else { "rgb(150 220 220 / 0.6)" }, 4.0)
}

// How far out beads and boats may stand.
pub fn paint_bounds(pen: Pen) {
  flat_circle(pen, 0.0, 0.0, F64(furthest_out))
  stroke(pen, "rgb(255 217 112 / 0.75)", 6.0, dashes: [14.0, 24.0])
}

// The ring around the one that's chosen, which is red where it can't be put down.
pub fn paint_choice(pen: Pen, spot: Point, is_misplaced: Bool) {
  (x, y) = project(spot)
  flat_circle(pen, x, y, 108.0)
  stroke(pen, if is_misplaced { "#ff5a46" } else { "#fff" }, 9.0)
}

pub fn paint_bead(pen: Pen, bead: Bead, lift: F64) {
  (x, y) = middle_of(bead, lift)
  if lift > 0.0 {
    circle(pen, x, y, 150.0)
    halo = pen.create_radial_gradient(x, y, bead_radius, x, y, 150)
    fill_blend(pen, halo, [
      "rgb(255 200 80 / {0.6 * lift})",
      "rgb(255 170 50 / {0.15 * lift})",
      "rgb(255 170 50 / 0)",
    ])
  }

  circle(pen, x, y, radius_at(lift))
  shine = pen.create_radial_gradient(x - 13.0, y - 15.0, 3, x - 4.0, y - 4.0, 1.3 * bead_radius)
  if lift > 0.5 {
    fill_blend(pen, shine, ["#fff", "#ffe27a", "#ffb81f", "#d97a06"])
  } else {
    fill_blend(pen, shine, ["#fff3d0", "#dd9f2e", "#a8640f", "#4d2a05"])
  }
}

pub fn paint_boat(pen: Pen, boat: Boat, heel: F64) {
  (x, y, angle) = pose_of(boat, heel)
  pen.save()
  pen.translate(x, y)
  pen.rotate(angle)
  for (shade, corners) in folds {
    pen.begin_path()
    for (across, down) in corners { pen.line_to(across, down) }
    pen.close_path()
    fill(pen, shade)
    stroke(pen, shade, 1.5)
    fill(pen, "rgb(230 70 50 / {0.4 * heel})")
  }

  pen.restore()
}
