// Links that are made without the page, so that they can say what Share never would.
import ./fixtures { pond_sketch, square_coil }
import /site/src/challenge { Challenge }
import /site/src/design { Sketch }
import /site/src/dish { Point }
import /site/src/link { Contents }

// A well-formed exact link's code, whatever it says. The places start at the left terminal.
pub fn code_of(sketch: Sketch, places: [(Int, Int)]) -> Text {
  link.write(Contents { sketch, points: places[1..].map(((x, y)) => Point(x, y)) })
}

pub fn pond_code() -> Text { code_of(pond_sketch, square_coil) }

pub fn challenge_of(sketch: Sketch, places: [(Int, Int)]) -> Challenge {
  Challenge.from_code(code_of(sketch, places)) else panic("the wire wins")
}

// The code that Share gives.
pub fn short_code_of(sketch: Sketch, places: [(Int, Int)]) -> Text {
  challenge_of(sketch, places).coarsened().code()
}

// Well-formed links that have to be refused, since none has a whole wire that fits and wins.
pub fn unsound_codes() -> List<Text> {
  sketches = [
    Sketch { ..pond_sketch, threshold: 228 },
    Sketch { ..pond_sketch, boats: [Point(0, 400), Point(-600, -340)] },
    Sketch { ..pond_sketch, spool_cm: 33 },
    Sketch { ..pond_sketch, beads: [] },
  ]
  sketches.map(sketch => code_of(sketch, square_coil)) + [code_of(pond_sketch, square_coil[..9])]
}
