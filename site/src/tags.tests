// No tag may cover a bead.
import test_tabs { BoundingBox, BrowserTab, css, wait }
import ./gloss
import ./helpers { canvas, open_solved }
import ./levels { Level }
import ./motion
import ./puzzle { Bead }

with test_tabs

// The bead's numbers are written out again here, and checked against the canvas.
fn box_around(tab: BrowserTab, picture: BoundingBox, bead: Bead, is_up: Bool) -> BoundingBox {
  altitude = if is_up { 28.0 + gloss.summit_of(motion.size_of(bead.strength - 60)) } else { 14.0 }
  scale = picture.width / 2200.0
  x = (F64(bead.spot.x) + 1100.0) * scale
  y = (F64(bead.spot.y) * 0.72 - altitude * 0.694 + 980.0) * scale
  radius = scale * if is_up { 42.0 } else { 36.0 }
  color = tab.color_at(canvas, x, y)
  expect color.r > 180 and color.r > color.b + 60
  BoundingBox {
    x: picture.x + x - radius,
    y: picture.y + y - radius,
    width: 2.0 * radius,
    height: 2.0 * radius,
  }
}

fn expect_beads_clear(tab: BrowserTab, level: Level, is_up: Bool) {
  wait(2s)
  picture = tab.bounding_box(canvas)
  tags = tab.bounding_boxes(css(".tag"))
  for bead in level.puzzle().judge(level.solution(), :forward).beads {
    box = box_around(tab, picture, bead, is_up)
    expect tags.filter(tag => tag.overlaps(box)) == []
  }
}

test "on a phone, no tag covers Regatta's lifted beads" {
  tab = open_solved(:regatta)
  tab.resize(390, 800)
  tab.click("Switch on")
  expect_beads_clear(tab, :regatta, true)
}
