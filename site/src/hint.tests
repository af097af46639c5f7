// What a level's hint shows.
import test_tabs { css, wait }
import ./testing/page { canvas, color_at, open_game, open_wired, pixel_of, wire_used }

with test_tabs

test "the hint draws a route, lays no wire, and goes with its level" {
  tab = open_game()
  wait(1s)
  plain = color_at(tab, 0, -190).g
  tab.click("Hint")
  wait(1s)
  expect color_at(tab, 0, -190).g > plain + 15 and wire_used(tab) == "0.0 of 50 cm"
  tab.click("2. Two Peaks, not solved")
  expect tab.attribute("Hint", "aria-pressed") == "false"
}

test "the hint's arrows point the way that the wire is laid" {
  tab = open_game()
  tab.click("Hint")
  wait(1s)

  // The first arrow's head is at (-134, 440), and its barbs trail toward the player.
  expect color_at(tab, -123, 457).g > 150 and color_at(tab, -122, 424).g < 100
}

test "a hint labels each of its coils with its turns, to the nearest half" {
  set_time_limit(120s)
  tab = open_wired(:open_dish, [])
  labels: List<(Text, List<Text>)> = [
    ("1", ["1½"]),
    ("4", ["3½"]),
    ("9", ["2½", "2½"]),
    ("7", ["1½", "2½", "1½"]),
  ]
  tab.click("Hint")
  expect tab.texts(css(".tag.coil")) == List.filled(5, "Coil: 2 turns")
  for (number, turns) in labels {
    tab.click(css("nav button", text: number))
    expect tab.count(css(".tag.coil")) == 0
    tab.click("Hint")
    expect tab.texts(css(".tag.coil")) == turns.map(count => "Coil: {count} turns")
  }

  // In The Lagoon, each stands just beyond its own coil, whose radius is 110.
  picture = tab.bounding_box(canvas)
  tags = tab.bounding_boxes(css(".tag.coil"))
  for i, coil in [(-470, 260), (470, 260), (0, -520)] {
    (x, y) = pixel_of(tab, coil.0, coil.1 - 110)
    expect (tags[i].x + tags[i].width / 2.0).is_near(picture.x + x, 1.0)
    expect 0.0 < picture.y + y - tags[i].y - tags[i].height < 15.0
  }
}
