// No tag may cover a bead.
import test_tabs { BoundingBox, BrowserTab, css, wait }
import ./gloss
import ./helpers { canvas, open_saved, open_solved }
import ./levels { Level, puzzles }
import ./motion
import ./progress { Progress }
import ./puzzle { Bead }

with test_tabs

// The bead's numbers are written out again here, and checked against the canvas.
fn box_around(tab: BrowserTab, picture: BoundingBox, bead: Bead, is_up: Bool) -> BoundingBox {
  altitude = if is_up { 28.0 + gloss.summit_of(motion.size_of(bead.strength - 60)) } else { 14.0 }
  scale = picture.width / 2200.0
  x = (F64(bead.spot.x) + 1100.0) * scale
  y = (F64(bead.spot.y) * 0.72 - altitude * 0.694 + 980.0) * scale
  radius = scale * if is_up { 42.0 } else { 36.0 }
  color = tab.color_at(canvas, x, y)
  expect color.r > 180 and color.r > color.b + 60
  BoundingBox {
    x: picture.x + x - radius,
    y: picture.y + y - radius,
    width: 2.0 * radius,
    height: 2.0 * radius,
  }
}

fn expect_beads_clear(tab: BrowserTab, level: Level, is_up: Bool) {
  picture = tab.bounding_box(canvas)
  tags = tab.bounding_boxes(css(".tag"))
  for bead in level.puzzle().judge(level.solution(), :forward).beads {
    box = box_around(tab, picture, bead, is_up)
    expect tags.filter(tag => tag.overlaps(box)) == []
  }
}

test "on a phone, no tag covers Regatta's lifted beads" {
  tab = open_solved(:regatta)
  tab.resize(390, 800)
  tab.click("Switch on")
  wait(2s)
  expect_beads_clear(tab, :regatta, true)
}

test "in any puzzle on a phone or a laptop, no tag covers a bead, whether it's down or lifted" {
  set_time_limit(240s)
  var kept = Progress()
  for level in puzzles { kept.wires[level.name] = level.solution().points() }
  tab = open_saved(kept)
  tab.set_reduced_motion(true)
  tab.resize(each(320, 390, 1280), 800)
  for level in puzzles {
    tab.click(css("nav button", text: "{Int(level)}"))

    // The beads are down on the wire, then up, then down on a bare spool, with their widest tags.
    for button in ["Hint", "Switch on", "Clear"] {
      tab.click(button)
      wait(200ms)
      expect_beads_clear(tab, level, button == "Switch on")
    }
  }
}
