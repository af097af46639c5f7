// These read the canvas's own pixels. Where the spikes belong was worked out apart from the page,
// by integrating along each wire.
import test_tabs { BrowserTab, TestColor, wait }
import /site/src/levels { Level }
import /site/src/testing/fixtures { lopsided, square_coil, two_peaks_beads, two_peaks_boats }
import /site/src/testing/page {
  color_at, drag_through, is_gold, open_game, open_solved, open_wired,
}

with test_tabs

// This looks for the white side of each sail.
fn upright_boats(tab: BrowserTab) -> List<Bool> {
  two_peaks_boats.map(((x, y)) => color_at(tab, x - 10, y - 60).g > 245)
}

// On its side, a boat is pink, and one end of its hull hangs down almost to the liquid.
fn fallen_boats(tab: BrowserTab) -> List<Bool> {
  two_peaks_boats.map(
    ((x, y)) => is_pink(color_at(tab, x - 8, y - 40)) and is_pink(color_at(tab, x - 25, y - 150))
  )
}

fn is_pink(color: TestColor) -> Bool { color.r > 180 and color.r > color.g + 40 and color.b > 100 }

fn beads_raised_by(tab: BrowserTab, height: Int) -> List<Bool> {
  two_peaks_beads.map(((x, y)) => is_gold(tab, x, y - height))
}

test "just the bead that's lifted rises, and just the boat that's tipped falls over" {
  set_time_limit(120s)
  tab = open_wired(:two_peaks, lopsided)
  wait(1s)
  expect beads_raised_by(tab, 12) == [true, true] and beads_raised_by(tab, 280) == [false, false]
  expect upright_boats(tab) == [true, true, true] and fallen_boats(tab) == [false, false, false]

  tab.click("Switch on")
  wait(2s)
  expect beads_raised_by(tab, 12) == [false, true] and beads_raised_by(tab, 280) == [true, false]
  expect upright_boats(tab) == [false, true, true] and fallen_boats(tab) == [true, false, false]
}

type Tint = warm | teal | plain

fn tint_at(tab: BrowserTab, x: Int, y: Int) -> Tint {
  color = color_at(tab, x, y)
  if color.r > color.b + 30 { :warm } else if color.g > color.r + 20 { :teal } else { :plain }
}

test "rings mark the beads' spots, and just the berths that the boats are judged by" {
  tab = open_wired(:two_peaks, lopsided)
  wait(1s)
  expect two_peaks_beads.all(((x, y)) => tint_at(tab, x, y + 62) == :warm)
  expect two_peaks_boats.map(((x, y)) => tint_at(tab, x, y + 70)) == [:warm, :teal, :teal]
  expect two_peaks_boats.all(((x, y)) => tint_at(tab, x, y + 82) == :plain)
}

// The sites on a row across the middle of the dish.
const row: List<Int> = List.filled_by(17, i => 56 * (i - 8))

fn row_colors(tab: BrowserTab) -> List<TestColor> { row.map(x => color_at(tab, x, 0)) }

fn sites_that_differ(these: [TestColor], those: [TestColor]) -> List<Int> {
  var found = List<Int>()
  for i, x in row {
    if these[i] != those[i] { found.push(x) }
  }

  found
}

test "dots and spikes are drawn on just the sites that are past the calm limit" {
  set_time_limit(120s)
  tab = open_wired(:open_dish, [(-300, -500), (160, 980)])
  wait(2s)
  spiked = row_colors(tab)
  tab.click("Switch off")
  wait(2s)
  dotted = row_colors(tab)
  tab.click("Clear")
  wait(1s)
  bare = row_colors(tab)

  // The first and the last of these are only 0.2 mT past it.
  bristling: List<Int> = [-280, -224, -168, -112]
  expect sites_that_differ(dotted, bare) == bristling
  expect sites_that_differ(spiked, bare) == bristling
  expect sites_that_differ(spiked, dotted) == bristling
}

fn is_copper(color: TestColor) -> Bool { color.r > 200 and color.r > color.b + 100 }

test "a live wire shows all along its length, as a fine line among the spikes" {
  set_time_limit(120s)
  level = each(Level.narrows, Level.regatta)
  tab = open_solved(level)
  if each(false, true) { tab.resize(390, 800, pixel_ratio: 3.0) }
  tab.click("Switch on")
  wait(2s)

  // This tries each straight run, and every fifth piece of a coil.
  for i, piece in level.solution().pieces {
    if i % 5 != 0 and piece.from.is_within(50, piece.to) { continue }
    spot = piece.from.toward(piece.to, 0.5)
    expect is_copper(color_at(tab, spot.x, spot.y))
  }

  // This line crosses both strands, where they run up from the terminals.
  across = List.filled_by(25, i => color_at(tab, 12 * i - 144, 750))
  expect across.count(is_copper) <= 4 and across.count(color => color.g < 30) >= 8
}

test "reversing turns the battery round, in a picture that's painted afresh" {
  tab = open_game()
  wait(1s)
  expect tint_at(tab, -135, 1280) == :warm and tint_at(tab, 135, 1280) == :plain

  // The dish's shadow is translucent, so it would darken if pictures piled up.
  shadow = color_at(tab, 600, 1000)
  expect 0 < shadow.a < 128
  tab.click("Reverse")
  wait(1s)
  expect tint_at(tab, -135, 1280) == :plain and tint_at(tab, 135, 1280) == :warm
  expect color_at(tab, 600, 1000) == shadow
}

test "the picture is still there when the window shrinks to a phone's" {
  tab = open_wired(:two_peaks, lopsided)
  wait(1s)
  tab.resize(390, 800, pixel_ratio: 3.0)
  wait(1s)
  expect upright_boats(tab) == [true, true, true] and beads_raised_by(tab, 12) == [true, true]
}

// How bright the picture is along a line across the dish, from x = -300 to 300.
fn brightness_across(tab: BrowserTab, y: Int) -> List<Int> {
  var found = List<Int>()
  for x in -300..=300 by 30 { found.push(color_at(tab, x, y).g) }
  found
}

test "spikes rise when it's on, are the same when it's reversed, and sink when it's off" {
  tab = open_game()
  drag_through(tab, square_coil)
  wait(1s)

  // This line crosses both strands, clear of the glow of the bead, and ends on calm liquid.
  calm = brightness_across(tab, 100)
  tab.click("Switch on")
  wait(2s)
  bristling = brightness_across(tab, 100)
  expect calm.all(light => light > 20) and bristling.any(light => light < 10)
  expect bristling.first() == calm.first() and bristling.last() == calm.last()

  expect color_at(tab, -188, 980).r > 200 and color_at(tab, 188, 980).r < 100
  tab.click("Reverse")
  wait(2s)
  expect color_at(tab, -188, 980).r < 100 and color_at(tab, 188, 980).r > 200
  expect brightness_across(tab, 100) == bristling

  tab.click("Switch off")
  wait(2s)
  expect brightness_across(tab, 100) == calm
}

test "with reduced motion, a bead is at the top at once" {
  tab = open_game()
  tab.set_reduced_motion(true)
  tab.set_frame_rate(60)
  drag_through(tab, square_coil)
  wait(500ms)
  tab.click("Switch on")
  wait(40ms)
  expect is_gold(tab, 0, -365)
}
