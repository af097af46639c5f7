// No tag may cover a bead.
import test_tabs { BoundingBox, BrowserTab, css, open_blank_tab, wait }
import ./challenge { Challenge }
import ./design { Sketch }
import ./dish { Point }
import ./gloss
import ./levels { Level, puzzles }
import ./motion
import ./progress { Progress }
import ./puzzle { Bead }
import ./testing/fixtures { design_of, pond_sketch, square_coil, wire_of }
import ./testing/page {
  canvas, drag_through, heading, open_draft, open_saved, open_solved, set_field, share,
}

with test_tabs

// The bead's numbers are written out again here, and checked against the canvas.
fn box_around(tab: BrowserTab, picture: BoundingBox, bead: Bead, is_up: Bool) -> BoundingBox {
  altitude = if is_up { 28.0 + gloss.summit_of(motion.size_of(bead.strength - 60)) } else { 14.0 }
  scale = picture.width / 2200.0
  x = (F64(bead.spot.x) + 1100.0) * scale
  y = (F64(bead.spot.y) * 0.72 - altitude * 0.694 + 980.0) * scale
  radius = scale * if is_up { 42.0 } else { 36.0 }
  color = tab.color_at(canvas, x, y)
  expect color.r > 180 and color.r > color.b + 60
  BoundingBox {
    x: picture.x + x - radius,
    y: picture.y + y - radius,
    width: 2.0 * radius,
    height: 2.0 * radius,
  }
}

fn expect_beads_clear(tab: BrowserTab, level: Level, is_up: Bool) {
  expect_clear(tab, level.puzzle().judge(level.solution(), :forward).beads, is_up)
}

fn expect_clear(tab: BrowserTab, beads: [Bead], is_up: Bool) {
  picture = tab.bounding_box(canvas)
  tags = tab.bounding_boxes(css(".tag"))
  for bead in beads {
    box = box_around(tab, picture, bead, is_up)
    expect tags.filter(tag => tag.overlaps(box)) == []
  }
}

test "on a phone, no tag covers Regatta's lifted beads" {
  tab = open_solved(:regatta)
  tab.resize(390, 800)
  tab.click("Switch on")
  wait(2s)
  expect_beads_clear(tab, :regatta, true)
}

test "in any puzzle on a phone or a laptop, no tag covers a bead, whether it's down or lifted" {
  set_time_limit(240s)
  var kept = Progress()
  for level in puzzles { kept.wires[level.name] = level.solution().points() }
  tab = open_saved(kept)
  tab.set_reduced_motion(true)
  tab.resize(each(320, 390, 1280), 800)
  for level in puzzles {
    tab.click(css("nav button", text: "{Int(level)}"))

    // The beads are down on the wire, then up, then down on a bare spool, with their widest tags.
    for button in ["Hint", "Switch on", "Clear"] {
      tab.click(button)
      wait(200ms)
      expect_beads_clear(tab, level, button == "Switch on")
    }
  }
}

test "the signs at the terminals make way for a bead" {
  set_time_limit(120s)
  design = design_of(Sketch { ..pond_sketch, beads: [Point(-160, 820), Point(160, 820)] })
  tab = open_draft(design, [])
  tab.resize(each(390, 1280), 800)
  for sign in ["Start here", "End here"] {
    wait(400ms)
    expect tab.is_visible(sign)
    expect_clear(tab, design.puzzle().judge(wire_of([], design), :forward).beads, false)
    tab.press("up")
  }
}

fn expect_fit(tab: BrowserTab) {
  expect not tab.overflows_horizontally(css("html"))
  if tab.count(css("dialog")) == 1 { expect not tab.overflows_horizontally(css("dialog")) }
}

// Six beads in a block, which one loop lifts, with eight boats along the far rim and the sides.
const crowd = Sketch {
  title: "W".repeat(40),
  beads: List.filled_by(6, i => Point(140 * (i % 2) - 70, 140 * (i / 2) - 140)),
  boats: List.filled_by(8, i => Point(if i < 4 { -620 } else { 620 }, 140 * (i % 4) - 300)),
  threshold: 60,
  spool_cm: 100,
}

const crowd_loop: List<(Int, Int)> = [
  (-160, 980), (-160, -230), (160, -230), (160, 230), (-160, 230), (-160, -230), (160, -230),
  (160, 980),
]

test "on a phone, a puzzle is made by touch and opened, with nothing sideways and no bead covered" {
  set_time_limit(240s)
  (sketch, places) = if each(false, true) {
    (crowd, crowd_loop)
  } else {
    (pond_sketch, square_coil)
  }

  tab = open_blank_tab()
  tab.add_touch_screen()
  tab.resize(390, 800)
  tab.set_reduced_motion(true)
  tab.visit("/")
  tab.set_frame_rate(5)
  tab.tap("The Workshop")
  set_field(tab, "Title", sketch.title)
  set_field(tab, "Threshold (mT)", "{sketch.threshold / 10}")
  set_field(tab, "Spool (cm)", "{sketch.spool_cm}")
  for (tool, spots) in [("Beads", sketch.beads), ("Boats", sketch.boats)] {
    tab.tap(tool)
    for spot in spots { drag_through(tab, [(spot.x, spot.y)], by_finger: true) }
  }

  expect_fit(tab)
  tab.tap("Wire")
  drag_through(tab, places, by_finger: true)
  tab.tap("Switch on")
  tab.tap("Share")
  expect_fit(tab)
  tab.tap("Done")
  code = share(tab)
  sent = Challenge.from_code(code) else panic("the link is sound")

  // A test's finger slides in several steps, so the wire has more corners than these places.
  expect sent.design.sketch() == sketch and sent.hint.length == wire_of(places, sent.design).length

  beads = sent.design.puzzle().judge(sent.hint, :forward).beads
  tab.visit("/#{code}")
  tab.tap("Hint")
  for width in [390, 320] {
    tab.resize(width, 800)
    wait(400ms)
    expect_clear(tab, beads, false)
    drag_through(tab, places, by_finger: true)
    tab.tap("Switch on")
    wait(400ms)
    expect_clear(tab, beads, true)
    tab.tap("Shared puzzles")
    expect_fit(tab)
    tab.tap("Back to the dish")
    tab.tap("Clear")
  }

  expect heading(tab) == sketch.title
}
