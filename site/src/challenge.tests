import ./design { Sketch }
import ./testing/fixtures { pond, pond_sketch, round_coil, small_coil, square_coil, wire_of }
import ./testing/links { challenge_of, code_of, unsound_codes }

test "a link gives back its puzzle and its wire, with a star for the next whole centimeter" {
  made = Challenge.of(pond(), wire_of(square_coil, pond())) else panic("the wire wins")
  expect Challenge.from_code(made.code()) == made and made.star_cm() == 34
  expect challenge_of(pond_sketch, small_coil).star_cm() == 32
}

test "a coarse hint keeps the maker's star, though it's short enough for a lesser one" {
  exact = challenge_of(pond_sketch, round_coil())
  short = exact.coarsened()
  expect short.hint.length <= 4000 and short.star_cm() == 41 and short.name() == exact.name()
  expect Challenge.from_code(short.code()) == short
}

fn with_star(code: Str, star_cm: Int) -> Text {
  link.write(Contents { ..link.read(code) else panic("it's well formed"), star_cm })
}

test "a coarse link's star is the one it states, from its hint's length up to its spool" {
  exact = code_of(pond_sketch, square_coil)
  for star_cm in [34, 35, 50] {
    opened = Challenge.from_code(with_star(exact, star_cm)) else panic("the link is sound")
    expect opened.star_cm() == star_cm and opened.code() == with_star(exact, star_cm)
    expect (opened.name() == challenge_of(pond_sketch, square_coil).name()) == (star_cm == 34)
  }

  for star_cm in [33, 51, 0, -34, Int.max_value(), Int.min_value()] {
    expect Challenge.from_code(with_star(exact, star_cm)) is none
  }
}

test "a link whose wire doesn't win from its spool is refused" {
  for code in unsound_codes() {
    expect link.read(code) is not none and Challenge.from_code(code) is none
    expect [33, 34].all(star_cm => Challenge.from_code(with_star(code, star_cm)) is none)
  }
}

test "a link that breaks a limit is refused, though its wire would win" {
  far_boats = List.filled_by(9, i => Point(150 * (i % 5) - 300, -650 - 150 * (i / 5)))
  sketches = [
    Sketch { ..pond_sketch, title: "" },
    Sketch { ..pond_sketch, title: "W".repeat(41) },
    Sketch { ..pond_sketch, threshold: 59 },
    Sketch { ..pond_sketch, threshold: Int.min_value() },
    Sketch { ..pond_sketch, spool_cm: 201 },
    Sketch { ..pond_sketch, spool_cm: Int.max_value() },
    Sketch { ..pond_sketch, beads: [Point(0, -80), Point(0, -80)] },
    Sketch { ..pond_sketch, boats: [Point(0, -901)] },
    Sketch { ..pond_sketch, boats: far_boats },
  ]
  for sketch in sketches {
    expect Challenge.from_code(code_of(sketch, square_coil)) is none
  }

  expect Challenge.from_code(code_of(Sketch { ..pond_sketch, boats: far_boats[..8] }, square_coil))
    is not none

  out_of_dish = square_coil[..9] + [(100, 1000), (160, 980)]
  expect Challenge.from_code(code_of(pond_sketch, out_of_dish)) is none
}

test "two links are one puzzle whatever their titles, order and hints, and differ by anything else" {
  first = challenge_of(pond_sketch, square_coil).name()
  lake = Sketch { ..pond_sketch, title: "Lake", boats: pond_sketch.boats.reversed() }
  expect challenge_of(lake, square_coil[..8] + [(100, 890), (160, 980)]).name() == first

  others = [
    Sketch { ..pond_sketch, threshold: 151 },
    Sketch { ..pond_sketch, spool_cm: 51 },
    Sketch { ..pond_sketch, beads: [Point(0, -81)] },
    Sketch { ..pond_sketch, boats: [Point(600, -340)] },
  ]
  for other in others { expect challenge_of(other, square_coil).name() != first }
  expect challenge_of(pond_sketch, small_coil).name() != first
}

test "a puzzle's name stays as it is, since progress is saved under it" {
  expect challenge_of(pond_sketch, square_coil).name()
    == `shared {"beads":[{"x":0,"y":-80}],"boats":[{"x":-600,"y":-340},{"x":600,"y":-340}],`
      + `"threshold":150,"spool_cm":50,"star_cm":34}`
}
