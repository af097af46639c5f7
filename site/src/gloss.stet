// Renders one glossy spike, a pixel at a time. The landscape is stamped from a few dozen of these.
import ./camera { rise, tilt }

const tallest = 250.0

// A spike's size runs from 0, which is flat, to 1.
fn height_of(size: F64) -> F64 { tallest * size }

// The liquid heaps up under large spikes, and raises their feet by this much.
pub fn swell_of(size: F64) -> F64 { 150.0 * size * size }

pub fn summit_of(size: F64) -> F64 { swell_of(size) + height_of(size) }

fn radius_of(size: F64) -> F64 { 20.0 + 36.0 * size.sqrt() }

// Four bytes for each pixel, which are red, green, blue and opacity.
pub data Picture { width: Int, height: Int, pixels: List<u8> }

// x is to the right, y is toward the player, and z is up.
data Direction { x: F64, y: F64, z: F64 }

fn Direction.new(x: F64, y: F64, z: F64) -> Direction {
  length = (x * x + y * y + z * z).sqrt()
  Direction { x: x / length, y: y / length, z: z / length }
}

data Color { red: F64, green: F64, blue: F64 }

fn Color.new(red: F64, green: F64, blue: F64) -> Color { Color { red, green, blue } }

// A lamp glints where the surface faces a certain way. `spread` is how nearly it has to.
table Lamp | facing: Direction            | spread: F64 | color: Color {
  window   | Direction(-0.45, 0.76, 0.46) | 0.022       | Color(240.0, 240.0, 235.0)
  haze     | Direction(-0.5, 0.62, 0.6)   | 0.26        | Color(40.0, 45.0, 56.0)
  rim      | Direction(0.92, 0.05, 0.4)   | 0.075       | Color(75.0, 115.0, 155.0)
  copper   | Direction(-0.94, 0.0, 0.3)   | 0.06        | Color(150.0, 78.0, 30.0)
}

fn ease(share: F64) -> F64 {
  t = share.clamp(0.0, 1.0)
  t * t * (3.0 - 2.0 * t)
}

fn shade(normal: Direction) -> Color {
  var color = Color { red: 3.0, green: 3.0, blue: 5.0 }
  for lamp in Lamp.all {
    alignment = normal.x * lamp.facing.x + normal.y * lamp.facing.y + normal.z * lamp.facing.z
    glint = ease(1.15 - (1.0 - alignment) / lamp.spread)
    color.red += glint * lamp.color.red
    color.green += glint * lamp.color.green
    color.blue += glint * lamp.color.blue
  }

  color
}

// The outline of a spike, from 1 on its axis to 0 at its foot. It has a sharp tip and a slight
// belly, and flares into the pool.
fn profile(distance: F64) -> F64 {
  rounded = min((distance * distance + 0.002).sqrt(), 1.0)
  (1.0 - rounded) * (1.0 - rounded) * (1.0 + 1.25 * rounded)
}

fn normal_at(x: F64, y: F64, size: F64) -> Direction {
  radius = radius_of(size)
  distance = max(x.hypot(y), 0.001)
  fall = profile(distance / radius) - profile((distance + 0.1) / radius)

  // Every spike is lit as if it were of middling steepness, so that all of them catch the lamps.
  slope = radius * (1.5 + 1.3 * size) * fall / 0.1
  Direction(slope * x / distance, slope * y / distance, 1.0)
}

// The foot of the spike touches the bottom and the sides. `density` is in pixels for each unit.
pub fn render(size: F64, density: F64) -> Picture {
  radius = radius_of(size)
  width = (2.0 * radius * density).ceil().to_int_clamped(1, 1000)
  extent = radius * tilt + max(radius * tilt, height_of(size) * rise)
  height = (extent * density).ceil().to_int_clamped(1, 1000)
  var picture = Picture { width, height, pixels: List.filled(4 * width * height, u8(0)) }
  for column in 0..width { picture.paint_column(column, size, density) }
  picture
}

// Walks over the spike from front to back, and paints whatever shows above what's already painted.
fn Picture.paint_column(edit self, column: Int, size: F64, density: F64) {
  radius = radius_of(size)
  x = (F64(column) + 0.5 - F64(@width) / 2.0) / density
  var y = radius, painted = 0
  while y > -radius {
    distance = (x * x + y * y).sqrt() / radius
    above_bottom = (radius - y) * tilt + height_of(size) * profile(distance) * rise
    while painted < @height and F64(painted) < above_bottom * density {
      @put(column, @height - 1 - painted, shade(normal_at(x, y, size)), ease(4.0 - 4.0 * distance))
      painted += 1
    }

    y -= 0.2 / density
  }
}

fn Picture.put(edit self, column: Int, row: Int, color: Color, opacity: F64) {
  start = 4 * (row * @width + column)
  for i, channel in [color.red, color.green, color.blue, 255.0 * opacity] {
    @pixels[start + i] = u8(channel.to_int_clamped(0, 255))
  }
}

test "a spike is solid in its middle, and clear at its corners" {
  picture = render(each(0.05, 0.5, 1.0), each(0.5, 1.5))
  middle = picture.height / 2 * picture.width + picture.width / 2
  expect picture.pixels[4 * middle + 3] == 255
  expect picture.pixels[3] == 0 and picture.pixels.last() == 0
}
