// The porcelain dish, its pool and the battery.
import browser
import ./shapes { Pen, fill, fill_blend, flat_circle, stroke, write }
import /site/src/camera
import /site/src/dish { Point, first_terminal, second_terminal }
import /site/src/field { Current }

const pool_radius = F64(dish.radius) + 14.0
const rim_radius = pool_radius + 44.0
const battery_y = 935.0

pub fn paint_dish(pen: Pen) {
  // Faint discs pile up into a soft shadow.
  for layer in 0..12 {
    flat_circle(pen, 14.0, 92.0, rim_radius + 24.0 - 7.0 * F64(layer))
    fill(pen, "rgb(64 40 16 / 0.04)")
  }

  flat_circle(pen, 0.0, 58.0, rim_radius - 6.0)
  wall = pen.create_linear_gradient(-rim_radius, 0, rim_radius, 0)
  fill_blend(pen, wall, ["#cfc6b6", "#f3eee3", "#d8cfbf", "#a89e8c"])
  flat_circle(pen, 0.0, 0.0, rim_radius)
  fill(pen, "#fffdf8")
  stroke(pen, "#d5cbb9", 3.0)
  flat_circle(pen, 0.0, -6.0, pool_radius + 12.0)
  fill(pen, "#c4b7a1")
  paint_pool(pen)
}

// Calm liquid mirrors a window that's behind the dish, and black spikes stand out against that.
fn paint_pool(pen: Pen) {
  flat_circle(pen, 0.0, 0.0, pool_radius)
  sheen = pen.create_radial_gradient(-380, -640, 0, -200, -360, 1400)
  fill_blend(pen, sheen, ["#566170", "#48525f", "#333b46", "#232932", "#161a20", "#0b0d10"])
  stroke(pen, "#1c1208", 7.0)

  meniscus = pool_radius - 14.0
  pen.begin_path()
  pen.ellipse(0, 0, meniscus, meniscus * camera.tilt, 0, 0.25, 1.15)
  stroke(pen, "rgb(255 255 255 / 0.3)", 5.0)
}

// The current runs out of the positive terminal, so reversing it turns the battery round.
pub fn paint_battery(pen: Pen, current: Current) {
  paint_terminal(pen, first_terminal, is_positive: current == :forward)
  paint_terminal(pen, second_terminal, is_positive: current == :backward)

  plus_side = if current == :forward { -1.0 } else { 1.0 }
  paint_cylinder(pen, plus_side * 150.0, 40.0, 36.0, ["#999", "#fff", "#aaa", "#555"])
  paint_cylinder(pen, 0.0, 300.0, 96.0, ["#222", "#666", "#1b1b1e", "#050505"])
  paint_cylinder(pen, plus_side * 100.0, 104.0, 96.0, ["#a8501f", "#ffc08a", "#c4622a", "#6d2f10"])
  write(pen, "+", plus_side * 100.0, battery_y + 4.0, 70.0, "#2a1204")
  write(pen, "−", plus_side * -100.0, battery_y + 4.0, 70.0, "#eee")
}

fn paint_cylinder(pen: Pen, x: F64, length: F64, girth: F64, colors: [Str]) {
  top = battery_y - girth / 2.0
  pen.begin_path()
  pen.round_rect(x - length / 2.0, top, length, girth, 10)
  fill_blend(pen, pen.create_linear_gradient(0, top, 0, top + girth), colors)
}

fn paint_terminal(pen: Pen, terminal: Point, is_positive: Bool) {
  (x, y) = camera.project(terminal)
  color = if is_positive { "#d23c2a" } else { "#3b6ea5" }
  pen.begin_path()
  pen.move_to(x, y)
  pen.bezier_curve_to(x * 1.1, y + 110.0, x * 2.3, battery_y, x * 0.9, battery_y)
  stroke(pen, color, 15.0)

  flat_circle(pen, x, y + 12.0, 44.0)
  fill(pen, "#6b4d1c")
  flat_circle(pen, x, y, 42.0)
  fill(pen, color)
  stroke(pen, "#eccb86", 7.0)
  write(pen, if is_positive { "+" } else { "−" }, x, y + 2.0, 52.0, "#fff")
}
