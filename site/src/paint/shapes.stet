// Shapes that the other painters share.
import browser
import math { tau }
import /site/src/camera

pub type Pen = CanvasRenderingContext2D

// Starts a path with a circle that lies flat, and so looks like an ellipse.
pub fn flat_circle(pen: Pen, x: F64, y: F64, radius: F64) {
  pen.begin_path()
  pen.ellipse(x, y, radius, radius * camera.tilt, 0, 0, tau)
}

pub fn circle(pen: Pen, x: F64, y: F64, radius: F64) {
  pen.begin_path()
  pen.arc(x, y, radius, 0, tau)
}

pub fn fill(pen: Pen, color: Str) {
  pen.fill_style = color
  pen.fill()
}

pub fn stroke(pen: Pen, color: Str, width: F64, dashes: [F64] = []) {
  pen.stroke_style = color
  pen.line_width = width
  pen.set_line_dash(dashes)
  pen.stroke()
}

// Fills the path with a gradient, through which the colors are evenly spaced.
pub fn fill_blend(pen: Pen, gradient: CanvasGradient, colors: [Str]) {
  for i, color in colors {
    gradient.add_color_stop(F64(i) / F64(colors.size - 1), color)
  }

  pen.fill_style = gradient
  pen.fill()
}

pub fn write(pen: Pen, text: Str, x: F64, y: F64, size: F64, color: Str) {
  pen.font = "700 {size}px system-ui, sans-serif"
  pen.text_align = :center
  pen.text_baseline = :middle
  pen.fill_style = color
  pen.fill_text(text, x, y)
}
