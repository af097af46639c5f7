// The wires and puzzles that many tests use. Places are in the dish's units.
import /site/src/design { Design, Sketch }
import /site/src/dish { Point }
import /site/src/levels { Level }
import /site/src/progress { Progress }
import /site/src/wire { Wire }

// A square coil around the first puzzle's bead, from terminal to terminal, which is 33.6 cm.
pub const square_coil: List<(Int, Int)> = [
  (-160, 980), (-100, 900), (-100, -180), (100, -180), (100, 20), (-100, 20), (-100, -180),
  (100, -180), (100, 900), (160, 980),
]

// A tighter one, which is 31.5 cm and earns the star.
pub const small_coil: List<(Int, Int)> = [
  (-160, 980), (-80, 900), (-80, -160), (80, -160), (80, 0), (-80, 0), (-80, -160), (80, -160),
  (80, 900), (160, 980),
]

// A dragged one, of two and a half turns and 157 pieces, which is 40.3 cm.
pub fn round_coil() -> List<(Int, Int)> {
  turns = List.filled_by(76, i => {
    angle = F64(12 * i).to_radians()
    point = Point.nearest(-120.0 * angle.cos(), -80.0 - 120.0 * angle.sin())
    (Int(point.x), Int(point.y))
  })

  there = List.filled_by(40, i => (-120, 920 - 25 * i))
  back = List.filled_by(40, i => (120, -55 + 25 * i))
  var places: List<(Int, Int)> = [(-160, 980)]
  places + there + turns + back + [(160, 980)]
}

// A square coil of any size. Each from 70 to 110 wins both Pond and First Loop, and a larger one is
// longer. An extra `corner` on the first lead makes another wire of just the same length.
pub fn sized_coil(half: Int, corner: Int? = none) -> List<(Int, Int)> {
  (top, bottom) = (-80 - half, -80 + half)
  var places: List<(Int, Int)> = [(-half, 900)]
  if corner is some(y) { places.push((-half, y)) }
  places + [
    (-half, top), (half, top), (half, bottom), (-half, bottom), (-half, top), (half, top),
    (half, 900), (160, 980),
  ]
}

// In First Loop, a square coil whose left side is at `left`, and then a corner that points at the
// boat. At -198 and 552, the bead and the boat read exactly their limits.
pub fn borderline_coil(left: Int, corner: Int) -> List<(Int, Int)> {
  right = left + 200
  [(left, -180), (right, -180), (right, 20), (left, 20), (left, -180), (corner, -340), (160, 980)]
}

// In Two Peaks, this lifts only the left bead and tips only the left boat, so a mix-up shows.
pub const lopsided: List<(Int, Int)> = [
  (-700, 500), (-570, -250), (-370, -250), (-370, -50), (-570, -50), (-570, -250), (-370, -250),
  (-300, 500), (160, 980),
]

pub const two_peaks_beads: List<(Int, Int)> = [(-470, -150), (470, -150)]
pub const two_peaks_boats: List<(Int, Int)> = [(-700, 500), (0, -230), (700, 500)]

pub fn progress_with(level: Level, points: List<Point>) -> Progress {
  var kept = Progress(level: level)
  kept.wires[level.name] = points
  kept
}

// A draft that all three coils win.
pub const pond_sketch = Sketch {
  title: "Pond",
  beads: [Point(0, -80)],
  boats: [Point(600, -340), Point(-600, -340)],
  threshold: 150,
  spool_cm: 50,
}

pub fn design_of(sketch: Sketch) -> Design {
  sketch.checked() catch _ { panic("it keeps the limits") }
}

pub fn pond() -> Design { design_of(pond_sketch) }

pub fn wire_of(places: [(Int, Int)], design: Design) -> Wire {
  Wire.through(places.map(((x, y)) => Point(x, y)), design.allowance()) else panic("it fits")
}
