// Keeps the tags off the beads. Everything here is in the picture's units.
import math { tau }
import ./camera
import ./dish { Point }

// A tag that's in the way is tried at places this far apart, out to this far from where it belongs.
const search_step = 10
const search_reach = 450
const search_directions = 16

// To get off the beads, it may go right across the picture.
const last_resort = 2200

pub const line_height = 1.45

// `x` and `y` are its middle.
pub data Box { x: F64, y: F64, width: F64, height: F64 }

// The room that a tag takes when its top is this far below a spot, and its type is `em` high. The
// padding and line height are the style sheet's. Letters are taken to be wide, since fonts differ.
pub fn tag_below(spot: Point, drop: F64, text: Str, em: F64) -> Box {
  narrow = text.bytes.count(c => c is ' ' | '.' | '/')
  width = em * (1.0 + 0.65 * F64(text.char_count() - narrow) + 0.35 * F64(narrow))
  height = em * line_height
  (x, y) = camera.project(spot)
  Box { x, y: y + drop + height / 2.0, width, height }
}

// A sign has more padding than other tags, and its bottom is this far above its spot.
pub fn sign_above(spot: Point, rise: F64, text: Str, em: F64) -> Box {
  tag = tag_below(spot, -rise - (line_height + 0.15) * em, text, em)
  Box { ..tag, width: tag.width + 0.4 * em, height: tag.height + 0.3 * em }
}

fn Box.overlaps(self, other: Box) -> Bool {
  2.0 * (@x - other.x).abs() < @width + other.width
    and 2.0 * (@y - other.y).abs() < @height + other.height
}

fn Box.is_in_picture(self) -> Bool {
  camera.left + @width / 2.0 <= @x <= camera.left + camera.width - @width / 2.0
    and camera.top + @height / 2.0 <= @y <= camera.top + camera.height - @height / 2.0
}

fn Box.nearest_clear_of(self, obstacles: [Box], reach: Int = search_reach) -> Box? {
  for distance in 0..=reach by search_step {
    for direction in 0..search_directions {
      angle = tau * F64(direction) / F64(search_directions)
      moved = Box {
        ..self,
        x: @x + F64(distance) * angle.sin(),
        y: @y + F64(distance) * angle.cos(),
      }

      if moved.is_in_picture() and not obstacles.any(other => other.overlaps(moved)) {
        return moved
      }
    }
  }

  none
}

// Moves each tag as little as it takes to be clear of the beads, and if there's room, of the boats
// and the other tags too. Of two tags that are in each other's way, the earlier one moves.
pub fn arrange(take tags: List<Box>, beads: [Box], boats: [Box]) -> List<Box> {
  for i in 0..tags.size {
    tag = tags[i]
    everything = beads + boats + tags[..i] + tags[i + 1..]
    tags[i] =
      tag.nearest_clear_of(everything) else tag.nearest_clear_of(beads, reach: last_resort) else tag
  }

  tags
}
