// How a puzzle and its wire are spelled in a link. Links that have been sent can't be changed, so
// this has to go on reading them.
//
// A code is some bytes in URL-safe base64, a dot, and their CRC-32 in hex. The bytes are signed
// varints for the version, the threshold and the spool, then the beads, the boats and the wire, and
// then the title. Each list of points is a count and the steps between them, which keeps a dragged
// wire to two bytes a piece.
//
// That's version 1, whose wire is the maker's own. In version 2 the wire is a coarse one, which
// can't tell the maker's length. So the star follows the spool, and the wire's steps are counted in
// half millimeters, which keeps far longer pieces to two bytes.
import codec
import crc
import leb128
import ./design { Sketch }
import ./dish { Coordinate, Point }

const exact_version = 1
const coarse_version = 2

// A coarse wire's points are on a grid of this spacing, as the terminals are.
pub const grid = 5

pub fn is_on_grid(point: Point) -> Bool { point.x % grid == 0 and point.y % grid == 0 }

// What a link says. Anyone can write one, so none of it is to be trusted. Only a coarse one states
// its star.
pub data Contents { sketch: Sketch, points: List<Point>, star_cm: Int? = none }

pub fn write(contents: Contents) -> Text {
  require contents.star_cm is none or contents.points.all(is_on_grid)

  Contents { sketch, points, star_cm } = contents
  version = if star_cm is none { exact_version } else { coarse_version }
  var bytes = List<u8>()
  for number in [version, sketch.threshold, sketch.spool_cm] {
    leb128.put_zigzag(edit bytes, number)
  }

  if star_cm is some(star) { leb128.put_zigzag(edit bytes, star) }
  put_points(edit bytes, sketch.beads)
  put_points(edit bytes, sketch.boats)
  put_points(edit bytes, points, unit: wire_unit(version))
  bytes.extend(sketch.title)
  sealed(bytes)
}

fn wire_unit(version: Int) -> Int {
  if version == coarse_version { grid } else { 1 }
}

fn sealed(bytes: [u8]) -> Text {
  "{codec.base64_url(bytes)}.{Int(crc.crc32(0, bytes)).hex(8)}"
}

fn put_points(edit bytes: List<u8>, points: [Point], unit: Int = 1) {
  leb128.put_zigzag(edit bytes, points.size)
  var last = dish.middle
  for point in points {
    leb128.put_zigzag(edit bytes, (point.x - last.x) / unit)
    leb128.put_zigzag(edit bytes, (point.y - last.y) / unit)
    last = point
  }
}

pub fn read(code: Str) -> Contents? {
  bytes = try codec.from_base64_exact(code.cut('.').0, codec.base64_url_safe)
  var at = 0
  if code != sealed(bytes) { return none }
  version = try read_number(bytes, edit at)
  if version != exact_version and version != coarse_version { return none }

  threshold = try read_number(bytes, edit at)
  spool_cm = try read_number(bytes, edit at)
  star_cm = if version == coarse_version { some(try read_number(bytes, edit at)) } else { none }
  beads = try read_points(bytes, edit at)
  boats = try read_points(bytes, edit at)
  points = try read_points(bytes, edit at, unit: wire_unit(version))
  title = try bytes[at..].utf8()
  Contents { sketch: Sketch { title, beads, boats, threshold, spool_cm }, points, star_cm }
}

fn read_number(bytes: [u8], edit at: Int) -> Int? {
  leb128.from_zigzag(try leb128.read(bytes, edit at))
}

fn read_points(bytes: [u8], edit at: Int, unit: Int = 1) -> List<Point>? {
  count = try Size.of(try read_number(bytes, edit at))
  var points = List<Point>()
  for _ in 0..count {
    last = points.last() else dish.middle
    x = try moved(last.x, try read_number(bytes, edit at), unit)
    y = try moved(last.y, try read_number(bytes, edit at), unit)
    points.push(Point(x, y))
  }

  points
}

fn moved(from: Int, step: Int, unit: Int) -> Coordinate? {
  Coordinate.of(try from.checked_add(try step.checked_mul(unit)))
}
