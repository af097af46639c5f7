// A short way to write down a wire, as straight runs and coils.
import ./dish { Point }

// A coil's angles are in degrees, clockwise from the right as the player sees the dish.
pub type Leg = to(x: Int, y: Int) | coil(x: Int, y: Int, radius: Int, from: Int, sweep: Int)

const degrees_per_piece = 15

// The points that a wire passes through, ending at the second terminal.
pub fn points(legs: [Leg]) -> List<Point> {
  var found = List<Point>()
  for leg in legs {
    match leg {
      :to(x, y) => found.push(Point(x, y))
      :coil(x, y, radius, from, sweep) => found.append(arc(Point(x, y), F64(radius), from, sweep))
    }
  }

  found.push(dish.second_terminal)
  found
}

pub data Coil { middle: Point, radius: Int, half_turns: Int }

// The coils among these legs, each with its turns to the nearest half.
pub fn coils(legs: [Leg]) -> List<Coil> {
  legs.filter_map(leg => {
    :coil(x, y, radius, _, sweep) = leg else return none
    Coil { middle: Point(x, y), radius, half_turns: (sweep.abs() + 90) / 180 }
  })
}

fn arc(center: Point, radius: F64, from: Int, sweep: Int) -> List<Point> {
  pieces = max(sweep.abs() / degrees_per_piece, 1)
  List.filled_by(pieces + 1, i => {
    angle = (F64(from) + F64(sweep * i) / F64(pieces)).to_radians()
    center.moved(radius * angle.cos(), radius * angle.sin())
  })
}
