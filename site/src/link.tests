import ./testing/fixtures { pond, pond_sketch, square_coil, wire_of }

fn pond_contents() -> Contents {
  Contents { sketch: pond_sketch, points: wire_of(square_coil, pond()).points() }
}

// These were worked out apart from the page, from the words at the top of link.stet.
const pond_code = "AqwCZAIAnwEEsAmnBd8SABLHAYgOAO8QkAMAAJADjwMAAI8DkAMAAPAQeKABUG9uZA.204c7515"
const coarse_code = "BKwCZEQCAJ8BBLAJpwXfEgASJ-gCAK8DUAAAUE8AAE9QAACwAxggUG9uZA.65d172ed"

test "a link that has been sent is still read, and is written as it was" {
  expect read(pond_code) == pond_contents() and write(pond_contents()) == pond_code
}

test "so is a coarse one" {
  contents = Contents { ..pond_contents(), star_cm: 34 }
  expect read(coarse_code) == contents and write(contents) == coarse_code
}

test "whatever is written reads back" (sketch: Sketch, points: List<Point>, star_cm: Int) {
  on_grid = points.map(point => Point(point.x / 5 * 5, point.y / 5 * 5))
  for contents in [Contents { sketch, points }, Contents { sketch, points: on_grid, star_cm }] {
    expect read(write(contents)) == contents
  }
}

test "a code that's cut short anywhere, or has any one character changed, isn't read" {
  code = each(pond_code, coarse_code)
  for at in 0..code.size {
    expect read(code[..at]) is none
    for other in ["A", "b", "0", "-", "."] {
      changed = "{code[..at]}{other}{code[at + 1..]}"
      expect changed == code or read(changed) is none
    }
  }
}

test "any numbers under a good seal are read or refused, with no panic" (
  numbers: List<Int>,
  tail: List<u8>,
) {
  var bytes = List<u8>()
  for number in [each(exact_version, coarse_version)] + numbers {
    leb128.put_zigzag(edit bytes, number)
  }

  if read(sealed(bytes + tail)) is some(contents) { expect read(write(contents)) == contents }
}

test "a later version, a count past the end, a huge step and a title that isn't text are refused" {
  cases: List<(List<Int>, Bool)> = [
    ([1, 150, 50, 0, 0, 0], true),
    ([2, 150, 50, 0, 0, 0], false),
    ([2, 150, 50, 34, 0, 0, 0], true),
    ([3, 150, 50, 0, 0, 0], false),
    ([3, 150, 50, 34, 0, 0, 0], false),
    ([2, 150, 50, 34, 0, 0, 1, Int.max_value(), 0], false),
    ([1, 150, 50, 0, 0, 1_000_000_000_000], false),
    ([1, 150, 50, 0, 0, 2, 1, 1, Int.max_value(), 0], false),
    ([1, 150, 50, 0, 0, 0, 100], false),
  ]
  for (numbers, is_read) in cases {
    var bytes = List<u8>()
    for number in numbers { leb128.put_zigzag(edit bytes, number) }
    expect (read(sealed(bytes)) is not none) == is_read
  }
}
