// No tag may cover a bead, and a hint's coils have tags too.
import test_tabs { BoundingBox, BrowserTab, css, wait }
import ./gloss
import ./helpers { canvas, open_saved, open_solved, open_wired, pixel_of }
import ./levels { Level, puzzles }
import ./motion
import ./progress { Progress }
import ./puzzle { Bead }

with test_tabs

// The bead's numbers are written out again here, and checked against the canvas.
fn box_around(tab: BrowserTab, picture: BoundingBox, bead: Bead, is_up: Bool) -> BoundingBox {
  altitude = if is_up { 28.0 + gloss.summit_of(motion.size_of(bead.strength - 60)) } else { 14.0 }
  scale = picture.width / 2200.0
  x = (F64(bead.spot.x) + 1100.0) * scale
  y = (F64(bead.spot.y) * 0.72 - altitude * 0.694 + 980.0) * scale
  radius = scale * if is_up { 42.0 } else { 36.0 }
  color = tab.color_at(canvas, x, y)
  expect color.r > 180 and color.r > color.b + 60
  BoundingBox {
    x: picture.x + x - radius,
    y: picture.y + y - radius,
    width: 2.0 * radius,
    height: 2.0 * radius,
  }
}

fn expect_beads_clear(tab: BrowserTab, level: Level, is_up: Bool) {
  picture = tab.bounding_box(canvas)
  tags = tab.bounding_boxes(css(".tag"))
  for bead in level.puzzle().judge(level.solution(), :forward).beads {
    box = box_around(tab, picture, bead, is_up)
    expect tags.filter(tag => tag.overlaps(box)) == []
  }
}

test "on a phone, no tag covers Regatta's lifted beads" {
  tab = open_solved(:regatta)
  tab.resize(390, 800)
  tab.click("Switch on")
  wait(2s)
  expect_beads_clear(tab, :regatta, true)
}

test "in any puzzle on a phone or a laptop, no tag covers a bead, whether it's down or lifted" {
  set_time_limit(240s)
  var kept = Progress()
  for level in puzzles { kept.wires[level.name] = level.solution().points() }
  tab = open_saved(kept)
  tab.set_reduced_motion(true)
  tab.resize(each(320, 390, 1280), 800)
  for level in puzzles {
    tab.click(css("nav button", text: "{Int(level)}"))

    // The beads are down on the wire, then up, then down on a bare spool, with their widest tags.
    for button in ["Hint", "Switch on", "Clear"] {
      tab.click(button)
      wait(200ms)
      expect_beads_clear(tab, level, button == "Switch on")
    }
  }
}

test "a hint labels each of its coils with its turns, to the nearest half" {
  set_time_limit(120s)
  tab = open_wired(:open_dish, [])
  labels: List<(Text, List<Text>)> = [
    ("1", ["1½"]),
    ("4", ["3½"]),
    ("9", ["2½", "2½"]),
    ("7", ["1½", "2½", "1½"]),
  ]
  tab.click("Hint")
  expect tab.texts(css(".tag.coil")) == List.filled(5, "Coil: 2 turns")
  for (number, turns) in labels {
    tab.click(css("nav button", text: number))
    expect tab.count(css(".tag.coil")) == 0
    tab.click("Hint")
    expect tab.texts(css(".tag.coil")) == turns.map(count => "Coil: {count} turns")
  }

  // In The Lagoon, each stands just beyond its own coil, whose radius is 110.
  picture = tab.bounding_box(canvas)
  tags = tab.bounding_boxes(css(".tag.coil"))
  for i, coil in [(-470, 260), (470, 260), (0, -520)] {
    (x, y) = pixel_of(tab, coil.0, coil.1 - 110)
    expect (tags[i].x + tags[i].width / 2.0).is_near(picture.x + x, 1.0)
    expect 0.0 < picture.y + y - tags[i].y - tags[i].height < 15.0
  }
}
