// Steps that the page tests share. Places are in the dish's units.
import json
import math
import random
import test_tabs { BrowserTab, TestColor, css, open_blank_tab }
import ./bench { Bench }
import ./challenge { Challenge }
import ./design { Design, Sketch }
import ./dish { Point }
import ./field { Piece }
import ./levels { Level }
import ./link { Contents }
import ./progress { Progress }
import ./wire { Wire }

pub const canvas = css("canvas")

pub fn open_game(browser: Str = "tab") -> BrowserTab {
  open_saved(Progress(level: :first_loop), browser: browser)
}

pub fn open_saved(kept: Progress, browser: Str = "tab") -> BrowserTab {
  open_text(json.encode(kept), browser: browser)
}

pub fn open_text(saved: Str, browser: Str = "tab") -> BrowserTab {
  tab = open_blank_tab(browser: browser)
  tab.store(:local, "progress", saved)
  tab.visit("/")
  tab.set_frame_rate(5)
  tab
}

pub fn open_wired(level: Level, places: [(Int, Int)]) -> BrowserTab {
  var kept = Progress(level: level)
  kept.wires[level.name] = places.map(((x, y)) => Point(x, y))
  open_saved(kept)
}

pub fn open_solved(level: Level) -> BrowserTab {
  open_wired(level, level.solution().points().map(point => (point.x, point.y)))
}

// The camera's numbers are written out again here, so that a slip in either shows.
pub fn pixel_of(tab: BrowserTab, x: Int, y: Int) -> (F64, F64) {
  scale = tab.bounding_box(canvas).width / 2200.0
  ((F64(x) + 1100.0) * scale, (F64(y) * 0.72 + 980.0) * scale)
}

pub fn move_to(tab: BrowserTab, x: Int, y: Int) {
  (across, down) = pixel_of(tab, x, y)
  tab.point_at(canvas, across, down)
}

pub fn drag_through(tab: BrowserTab, places: [(Int, Int)]) {
  for i, (x, y) in places {
    move_to(tab, x, y)
    if i == 0 { tab.pointer_down() }
  }

  tab.pointer_up()
}

pub fn touch_through(tab: BrowserTab, places: [(Int, Int)]) {
  for i, place in places {
    (x, y) = pixel_of(tab, place.0, place.1)
    if i == 0 { tab.finger_down(canvas, x, y) } else { tab.finger_move(canvas, x, y) }
  }

  tab.finger_up()
}

pub fn color_at(tab: BrowserTab, x: Int, y: Int) -> TestColor {
  (across, down) = pixel_of(tab, x, y)
  tab.color_at(canvas, across, down)
}

pub fn is_gold(tab: BrowserTab, x: Int, y: Int) -> Bool {
  color = color_at(tab, x, y)
  color.r > 180 and color.r > color.b + 80 and color.g > 120
}

pub fn wire_used(tab: BrowserTab) -> Text { tab.texts(css(".spool b")).join("") }

// A square coil around the first puzzle's bead, from terminal to terminal, which is 33.6 cm.
pub const square_coil: List<(Int, Int)> = [
  (-160, 980), (-100, 900), (-100, -180), (100, -180), (100, 20), (-100, 20), (-100, -180),
  (100, -180), (100, 900), (160, 980),
]

// A tighter one, which is 31.5 cm and earns the star.
pub const small_coil: List<(Int, Int)> = [
  (-160, 980), (-80, 900), (-80, -160), (80, -160), (80, 0), (-80, 0), (-80, -160), (80, -160),
  (80, 900), (160, 980),
]

// A dragged one, of two and a half turns and 157 pieces, which is 40.3 cm.
pub fn round_coil() -> List<(Int, Int)> {
  turns = List.filled_by(76, i => {
    angle = F64(12 * i).to_radians()
    point = Point.nearest(-120.0 * angle.cos(), -80.0 - 120.0 * angle.sin())
    (Int(point.x), Int(point.y))
  })

  there = List.filled_by(40, i => (-120, 920 - 25 * i))
  back = List.filled_by(40, i => (120, -55 + 25 * i))
  var places: List<(Int, Int)> = [(-160, 980)]
  places + there + turns + back + [(160, 980)]
}

// In Two Peaks, this lifts only the left bead and tips only the left boat, so a mix-up shows.
pub const lopsided: List<(Int, Int)> = [
  (-700, 500), (-570, -250), (-370, -250), (-370, -50), (-570, -50), (-570, -250), (-370, -250),
  (-300, 500), (160, 980),
]

pub const two_peaks_beads: List<(Int, Int)> = [(-470, -150), (470, -150)]
pub const two_peaks_boats: List<(Int, Int)> = [(-700, 500), (0, -230), (700, 500)]

// How bright the picture is along a line across the dish, from x = -300 to 300.
pub fn brightness_across(tab: BrowserTab, y: Int) -> List<Int> {
  var found = List<Int>()
  for x in -300..=300 by 30 { found.push(color_at(tab, x, y).g) }
  found
}

pub fn status(tab: BrowserTab) -> Text { tab.texts(css(".coach [role=status]")).join("") }

// The ticket's draft, which both coils win.
pub const pond_sketch = Sketch {
  title: "Pond",
  beads: [Point(0, -80)],
  boats: [Point(600, -340), Point(-600, -340)],
  threshold: 150,
  spool_cm: 50,
}

pub fn design_of(sketch: Sketch) -> Design {
  sketch.checked() catch _ { panic("it keeps the limits") }
}

pub fn pond() -> Design { design_of(pond_sketch) }

pub fn wire_of(places: [(Int, Int)], design: Design) -> Wire {
  Wire.through(places.map(((x, y)) => Point(x, y)), design.allowance()) else panic("it fits")
}

pub fn open_draft(design: Design, places: [(Int, Int)], browser: Str = "tab") -> BrowserTab {
  var kept = Progress()
  kept.record(:workshop(design), wire_of(places, design), false)
  open_saved(kept, browser: browser)
}

pub fn heading(tab: BrowserTab) -> Text { tab.texts(css("main h2")).join("") }

pub fn saved_progress(tab: BrowserTab) -> Progress {
  json.decode<Progress>(tab.stored(:local, "progress") else panic("something is saved"))
}

pub fn set_field(tab: BrowserTab, label: Str, text: Str) {
  tab.type(label, text)
  tab.press("enter")
}

pub fn refusal(tab: BrowserTab) -> Text { tab.texts(css(".refusal")).join("") }

// A well-formed exact link's code, whatever it says. The places start at the left terminal.
pub fn code_of(sketch: Sketch, places: [(Int, Int)]) -> Text {
  link.write(Contents { sketch, points: places[1..].map(((x, y)) => Point(x, y)) })
}

pub fn challenge_of(sketch: Sketch, places: [(Int, Int)]) -> Challenge {
  Challenge.from_code(code_of(sketch, places)) else panic("the wire wins")
}

// The code that Share gives.
pub fn short_code_of(sketch: Sketch, places: [(Int, Int)]) -> Text {
  challenge_of(sketch, places).coarsened().code()
}

// The ticket's well-formed links that have to be refused.
pub fn unsound_codes() -> List<Text> {
  sketches = [
    Sketch { ..pond_sketch, threshold: 228 },
    Sketch { ..pond_sketch, boats: [Point(0, 400), Point(-600, -340)] },
    Sketch { ..pond_sketch, spool_cm: 33 },
    Sketch { ..pond_sketch, beads: [] },
  ]
  sketches.map(sketch => code_of(sketch, square_coil)) + [code_of(pond_sketch, square_coil[..9])]
}

pub fn open_link(code: Str, browser: Str = "tab") -> BrowserTab {
  tab = open_blank_tab(browser: browser)
  tab.visit("/#{code}")
  tab.set_frame_rate(5)
  tab
}

// Presses Share, and gives the code of the link that's shown.
pub fn share(tab: BrowserTab) -> Text {
  tab.click("Share")
  code = tab.value("Link").cut('#').1 else panic("a link has a fragment")
  tab.click("Done")
  code
}

// Where a hand is as it follows the wire in steps of 2.5 mm, which take no notice of its corners.
pub fn steps_along(wire: Wire) -> List<Point> {
  var steps = List<Point>(), ahead = 0.0
  for piece in wire.pieces {
    length = F64(piece.to.x - piece.from.x).hypot(F64(piece.to.y - piece.from.y))
    while ahead < length {
      steps.push(piece.from.toward(piece.to, ahead / length))
      ahead += 25.0
    }

    ahead -= length
  }

  steps
}

// The same, for a hand that goes right into every corner.
pub fn steps_into_corners(wire: Wire) -> List<Point> {
  wire.pieces.flat_map(piece => {
    count = max(piece.from.distance_to(piece.to) / 25, 1)
    List.filled_by(count, i => piece.from.toward(piece.to, F64(i + 1) / F64(count)))
  })
}

// The wire that a hand lays along this route, if it shakes by up to `tremor` each way.
pub fn dragged(route: Wire, tremor: Int, seed: u64 = 1) -> Wire {
  var bench = Bench(Wire(route.allowance)), rng = random.new(seed)
  bench.press(dish.first_terminal)
  for step in steps_into_corners(route) {
    (right, down) = (rng.below(2 * tremor + 1) - tremor, rng.below(2 * tremor + 1) - tremor)
    bench.drag(step.moved(F64(right), F64(down)))
  }

  bench.release(dish.second_terminal)
  bench.wire
}

// A slow model of straying. Each spot of either wire, taken every 0.1 mm, is within 1 mm of the
// other wire.
pub fn stay_together(a: Wire, b: Wire) -> Bool { stays_by(a, b) and stays_by(b, a) }

fn stays_by(wire: Wire, other: Wire) -> Bool {
  var last_near = 0
  for Piece { from, to } in wire.pieces {
    count = from.distance_to(to)
    for i in 0..=count {
      x = F64(from.x) + F64((to.x - from.x) * i) / F64(count)
      y = F64(from.y) + F64((to.y - from.y) * i) / F64(count)
      if gap(x, y, other.pieces[last_near]) <= 10.0 { continue }
      last_near = other.pieces.find_where(piece => gap(x, y, piece) <= 10.0) else return false
    }
  }

  true
}

fn gap(x: F64, y: F64, piece: Piece) -> F64 {
  (right, down) = (x - F64(piece.from.x), y - F64(piece.from.y))
  (width, height) = (F64(piece.to.x - piece.from.x), F64(piece.to.y - piece.from.y))
  part = ((right * width + down * height) / (width * width + height * height)).clamp(0.0, 1.0)
  (right - part * width).hypot(down - part * height)
}

// How many half turns the wire makes round a spot, to the nearest. They count against each other if
// they go opposite ways.
pub fn half_turns(wire: Wire, spot: Point) -> Int {
  swept = wire.pieces.sum(piece => {
    (ax, ay) = (piece.from.x - spot.x, piece.from.y - spot.y)
    (bx, by) = (piece.to.x - spot.x, piece.to.y - spot.y)
    F64(ax * by - ay * bx).atan2(F64(ax * bx + ay * by))
  })

  (swept / math.pi).round().to_int() else panic("it's a number")
}
