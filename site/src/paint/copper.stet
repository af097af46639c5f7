// The wire, which is shown through the liquid.
import browser
import ./shapes { Pen, circle, fill, flat_circle, stroke }
import /site/src/bench { snap_distance }
import /site/src/camera { project }
import /site/src/dish { Point, first_terminal, second_terminal }
import /site/src/wire { Wire }

const arrow_spacing = 110

fn follow(pen: Pen, start: Point, points: [Point]) {
  pen.begin_path()
  for point in [start] + points {
    (x, y) = project(point)
    pen.line_to(x, y)
  }
}

pub fn paint_wire(pen: Pen, wire: Wire) {
  follow(pen, first_terminal, wire.points())
  stroke(pen, "rgb(0 0 0 / 0.4)", 20.0)
  stroke(pen, "#c9692f", 12.0)
  stroke(pen, "#ffc79a", 4.0)
}

// Spikes hide the wire below them, so a live one is drawn again over them. It's a fine line, to
// keep them the main sight, and its dark edge parts it from their glints.
pub fn paint_live_wire(pen: Pen, wire: Wire) {
  follow(pen, first_terminal, wire.points())
  stroke(pen, "rgb(0 0 0 / 0.75)", 23.0)
  stroke(pen, "#f07532", 11.0)
}

// A route to trace. Arrows show which way it runs, since that decides what cancels.
pub fn paint_hint(pen: Pen, route: Wire) {
  follow(pen, first_terminal, route.points())
  stroke(pen, "rgb(255 255 255 / 0.16)", 26.0)

  var marked = List<Point>()
  for piece in route.pieces {
    halfway = piece.from.toward(piece.to, 0.5)
    if marked.any(other => other.is_within(arrow_spacing, halfway)) { continue }
    marked.push(halfway)
    paint_arrow(pen, piece.from, piece.to)
  }
}

fn paint_arrow(pen: Pen, from: Point, to: Point) {
  head = from.toward(to, 0.5)
  back = F64(from.y - to.y).atan2(F64(from.x - to.x))
  left = head.moved(26.0 * (back - 0.6).cos(), 26.0 * (back - 0.6).sin())
  right = head.moved(26.0 * (back + 0.6).cos(), 26.0 * (back + 0.6).sin())
  follow(pen, left, [head, right])
  stroke(pen, "rgb(255 255 255 / 0.85)", 6.0)
}

// Marks where an unfinished wire goes on from, and where it has to end.
pub fn paint_loose_end(pen: Pen, wire: Wire) {
  if wire.is_connected() { return }
  if wire.is_running_out() {
    follow(pen, wire.tip(), [second_terminal])
    stroke(pen, "#ffc79a", 6.0, dashes: [14.0, 22.0])
  }

  (x, y) = project(wire.tip())
  flat_circle(pen, x, y, 62.0)
  stroke(pen, "#ffb070", 6.0)
  if wire.pieces.is_empty() { return }
  circle(pen, x, y, 15.0)
  fill(pen, "#ffe3c8")

  (goal_x, goal_y) = project(second_terminal)
  flat_circle(pen, goal_x, goal_y, F64(snap_distance))
  stroke(pen, "#f08a3c", 6.0, dashes: [14.0, 18.0])
}
