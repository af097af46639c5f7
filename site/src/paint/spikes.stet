// The landscape of spikes.
import browser
import math { tau }
import ./shapes { Pen, fill }
import /site/src/camera { project, tilt }
import /site/src/dish { Point }
import /site/src/gloss
import /site/src/liquid { sites }

const stamp_count = 28

// Pictures of a spike, from the smallest to the largest.
pub type Stamps { pub readonly density: F64, pictures: List<OffscreenCanvas> }

pub fn Stamps.new(density: F64) -> Stamps {
  var pictures = List<OffscreenCanvas>()
  for number in 1..=stamp_count {
    pictures.push(canvas_of(gloss.render(F64(number) / F64(stamp_count), density)))
  }

  Stamps { density, pictures }
}

// Stamps are about twice as fine as the screen, which smooths their edges. There are only three
// densities, so that resizing the window seldom has to render them again.
pub fn density_for(scale: F64) -> F64 { ((4.0 * scale).ceil() / 2.0).clamp(0.5, 1.5) }

fn canvas_of(picture: gloss.Picture) -> OffscreenCanvas {
  canvas = OffscreenCanvas(picture.width, picture.height)
  pen = canvas.get_context("2d") else panic("a new canvas has a 2D context")
  pen.put_image_data(ImageData(Uint8ClampedArray(picture.pixels), picture.width), 0, 0)
  canvas
}

pub fn Stamps.paint_spike(self, pen: Pen, site: Point, size: F64) {
  if size < 0.02 { return }
  exact = size * F64(stamp_count)
  number = exact.round().to_int_clamped(1, stamp_count)
  picture = @pictures[number - 1]

  // The nearest stamp is stretched a little, so that a spike grows without jumps.
  width = F64(picture.width) / @density
  height = F64(picture.height) / @density * (exact + 4.0) / (F64(number) + 4.0)
  (x, y) = project(site, altitude: gloss.swell_of(size))
  pen.draw_image(picture, x - width / 2.0, y + width / 2.0 * tilt - height, width, height)
}

// While the current is off, a dot marks each place where a spike would rise.
pub fn paint_forecast(pen: Pen, excesses: [Int]) {
  pen.begin_path()
  for i, excess in excesses {
    if excess == 0 { continue }
    (x, y) = project(sites[i])
    radius = min(3.0 + F64(excess).sqrt(), 22.0)
    pen.move_to(x + radius, y)
    pen.ellipse(x, y, radius, radius * tilt, 0, 0, tau)
  }

  fill(pen, "rgb(150 185 225 / 0.3)")
}
