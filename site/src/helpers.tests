// Steps that the page tests share. Places are in the dish's units.
import json
import test_tabs { BrowserTab, TestColor, css, open_blank_tab }
import ./challenge { Challenge }
import ./design { Design, Sketch }
import ./dish { Point }
import ./levels { Level }
import ./link { Contents }
import ./progress { Progress }
import ./wire { Wire }

pub const canvas = css("canvas")

pub fn open_game(browser: Str = "tab") -> BrowserTab {
  open_saved(Progress(level: :first_loop), browser: browser)
}

pub fn open_saved(kept: Progress, browser: Str = "tab") -> BrowserTab {
  open_text(json.encode(kept), browser: browser)
}

pub fn open_text(saved: Str, browser: Str = "tab") -> BrowserTab {
  tab = open_blank_tab(browser: browser)
  tab.store(:local, "progress", saved)
  tab.visit("/")
  tab.set_frame_rate(5)
  tab
}

pub fn open_wired(level: Level, places: [(Int, Int)]) -> BrowserTab {
  var kept = Progress(level: level)
  kept.wires[level.name] = places.map(((x, y)) => Point(x, y))
  open_saved(kept)
}

pub fn open_solved(level: Level) -> BrowserTab {
  open_wired(level, level.solution().points().map(point => (point.x, point.y)))
}

// The camera's numbers are written out again here, so that a slip in either shows.
pub fn pixel_of(tab: BrowserTab, x: Int, y: Int) -> (F64, F64) {
  scale = tab.bounding_box(canvas).width / 2200.0
  ((F64(x) + 1100.0) * scale, (F64(y) * 0.72 + 980.0) * scale)
}

pub fn move_to(tab: BrowserTab, x: Int, y: Int) {
  (across, down) = pixel_of(tab, x, y)
  tab.point_at(canvas, across, down)
}

pub fn drag_through(tab: BrowserTab, places: [(Int, Int)]) {
  for i, (x, y) in places {
    move_to(tab, x, y)
    if i == 0 { tab.pointer_down() }
  }

  tab.pointer_up()
}

pub fn color_at(tab: BrowserTab, x: Int, y: Int) -> TestColor {
  (across, down) = pixel_of(tab, x, y)
  tab.color_at(canvas, across, down)
}

pub fn is_gold(tab: BrowserTab, x: Int, y: Int) -> Bool {
  color = color_at(tab, x, y)
  color.r > 180 and color.r > color.b + 80 and color.g > 120
}

pub fn wire_used(tab: BrowserTab) -> Text { tab.texts(css(".spool b")).join("") }

// A square coil around the first puzzle's bead, from terminal to terminal, which is 33.6 cm.
pub const square_coil: List<(Int, Int)> = [
  (-160, 980), (-100, 900), (-100, -180), (100, -180), (100, 20), (-100, 20), (-100, -180),
  (100, -180), (100, 900), (160, 980),
]

// A tighter one, which is 31.5 cm and earns the star.
pub const small_coil: List<(Int, Int)> = [
  (-160, 980), (-80, 900), (-80, -160), (80, -160), (80, 0), (-80, 0), (-80, -160), (80, -160),
  (80, 900), (160, 980),
]

// In Two Peaks, this lifts only the left bead and tips only the left boat, so a mix-up shows.
pub const lopsided: List<(Int, Int)> = [
  (-700, 500), (-570, -250), (-370, -250), (-370, -50), (-570, -50), (-570, -250), (-370, -250),
  (-300, 500), (160, 980),
]

pub const two_peaks_beads: List<(Int, Int)> = [(-470, -150), (470, -150)]
pub const two_peaks_boats: List<(Int, Int)> = [(-700, 500), (0, -230), (700, 500)]

// How bright the picture is along a line across the dish, from x = -300 to 300.
pub fn brightness_across(tab: BrowserTab, y: Int) -> List<Int> {
  var found = List<Int>()
  for x in -300..=300 by 30 { found.push(color_at(tab, x, y).g) }
  found
}

pub fn status(tab: BrowserTab) -> Text { tab.texts(css(".coach [role=status]")).join("") }

// The ticket's draft, which both coils win.
pub const pond_sketch = Sketch {
  title: "Pond",
  beads: [Point(0, -80)],
  boats: [Point(600, -340), Point(-600, -340)],
  threshold: 150,
  spool_cm: 50,
}

pub fn design_of(sketch: Sketch) -> Design {
  sketch.checked() catch _ { panic("it keeps the limits") }
}

pub fn pond() -> Design { design_of(pond_sketch) }

pub fn wire_of(places: [(Int, Int)], design: Design) -> Wire {
  Wire.through(places.map(((x, y)) => Point(x, y)), design.allowance()) else panic("it fits")
}

pub fn open_draft(design: Design, places: [(Int, Int)], browser: Str = "tab") -> BrowserTab {
  var kept = Progress()
  kept.record(:workshop(design), wire_of(places, design), false)
  open_saved(kept, browser: browser)
}

pub fn heading(tab: BrowserTab) -> Text { tab.texts(css("main h2")).join("") }

pub fn saved_progress(tab: BrowserTab) -> Progress {
  json.decode<Progress>(tab.stored(:local, "progress") else panic("something is saved"))
}

pub fn set_field(tab: BrowserTab, label: Str, text: Str) {
  tab.type(label, text)
  tab.press("enter")
}

pub fn refusal(tab: BrowserTab) -> Text { tab.texts(css(".refusal")).join("") }

// A well-formed link's code, whatever it says. The places start at the left terminal.
pub fn code_of(sketch: Sketch, places: [(Int, Int)]) -> Text {
  link.write(Contents { sketch, points: places[1..].map(((x, y)) => Point(x, y)) })
}

pub fn challenge_of(sketch: Sketch, places: [(Int, Int)]) -> Challenge {
  Challenge.from_code(code_of(sketch, places)) else panic("the wire wins")
}

// The ticket's well-formed links that have to be refused.
pub fn unsound_codes() -> List<Text> {
  sketches = [
    Sketch { ..pond_sketch, threshold: 228 },
    Sketch { ..pond_sketch, boats: [Point(0, 400), Point(-600, -340)] },
    Sketch { ..pond_sketch, spool_cm: 33 },
    Sketch { ..pond_sketch, beads: [] },
  ]
  sketches.map(sketch => code_of(sketch, square_coil)) + [code_of(pond_sketch, square_coil[..9])]
}

pub fn open_link(code: Str, browser: Str = "tab") -> BrowserTab {
  tab = open_blank_tab(browser: browser)
  tab.visit("/#{code}")
  tab.set_frame_rate(5)
  tab
}

// Presses Share, and gives the code of the link that's shown.
pub fn share(tab: BrowserTab) -> Text {
  tab.click("Share")
  code = tab.value("Link").cut('#').1 else panic("a link has a fragment")
  tab.click("Done")
  code
}
