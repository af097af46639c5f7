// How a puzzle and its wire are spelled in a link. Links that have been sent can't be changed, so
// this has to go on reading them.
//
// A code is some bytes in URL-safe base64, a dot, and their CRC-32 in hex. The bytes are signed
// varints for the version, the threshold and the spool, then the beads, the boats and the wire, and
// then the title. Each list of points is a count and the steps between them, which keeps a dragged
// wire to two bytes a piece.
import codec
import crc
import leb128
import ./design { Sketch }
import ./dish { Coordinate, Point }

const version = 1

// What a link says. Anyone can write one, so none of it is to be trusted.
pub data Contents { sketch: Sketch, points: List<Point> }

pub fn write(contents: Contents) -> Text {
  Contents { sketch, points } = contents
  var bytes = List<u8>()
  for number in [version, sketch.threshold, sketch.spool_cm] {
    leb128.put_zigzag(edit bytes, number)
  }

  put_points(edit bytes, sketch.beads)
  put_points(edit bytes, sketch.boats)
  put_points(edit bytes, points)
  bytes.extend(sketch.title)
  sealed(bytes)
}

fn sealed(bytes: [u8]) -> Text {
  "{codec.base64_url(bytes)}.{Int(crc.crc32(0, bytes)).hex(8)}"
}

fn put_points(edit bytes: List<u8>, points: [Point]) {
  leb128.put_zigzag(edit bytes, points.size)
  var last = dish.middle
  for point in points {
    leb128.put_zigzag(edit bytes, point.x - last.x)
    leb128.put_zigzag(edit bytes, point.y - last.y)
    last = point
  }
}

pub fn read(code: Str) -> Contents? {
  bytes = try codec.from_base64_exact(code.cut('.').0, codec.base64_url_safe)
  var at = 0
  if code != sealed(bytes) or read_number(bytes, edit at) != version { return none }

  threshold = try read_number(bytes, edit at)
  spool_cm = try read_number(bytes, edit at)
  beads = try read_points(bytes, edit at)
  boats = try read_points(bytes, edit at)
  points = try read_points(bytes, edit at)
  title = try bytes[at..].utf8()
  Contents { sketch: Sketch { title, beads, boats, threshold, spool_cm }, points }
}

fn read_number(bytes: [u8], edit at: Int) -> Int? {
  leb128.from_zigzag(try leb128.read(bytes, edit at))
}

fn read_points(bytes: [u8], edit at: Int) -> List<Point>? {
  count = try Size.of(try read_number(bytes, edit at))
  var points = List<Point>()
  for _ in 0..count {
    last = points.last() else dish.middle
    x = try moved(last.x, try read_number(bytes, edit at))
    y = try moved(last.y, try read_number(bytes, edit at))
    points.push(Point(x, y))
  }

  points
}

fn moved(from: Int, step: Int) -> Coordinate? { Coordinate.of(try from.checked_add(step)) }
