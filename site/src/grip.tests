import ./field { Piece }

// A hairpin of 2,280, which is held halfway up its left side.
fn pulled(allowance: Allowance, hand: Point) -> Wire? {
  hairpin = try Wire.through([Point(-160, 0), Point(160, 0), dish.second_terminal], allowance)
  (try Grip.on(hairpin, Point(-160, 490))).pulled_to(hand)
}

test "a pull moves the spot that's held, and leaves the other strand alone" {
  wire = pulled(4000, Point(-400, 490)) else panic("the wire moves")
  expect wire.points().has(Point(-400, 490)) and wire.points().has(Point(-160, 0))
  expect wire.pieces.last() == Piece { from: Point(160, 0), to: dish.second_terminal }
}

test "a pull stops where the spool runs out" {
  wire = pulled(2380, Point(-900, 490)) else panic("the wire moves")
  expect 2365 < wire.length <= 2380
}

test "a hand that hasn't moved, or a taut wire, bends nothing" {
  expect pulled(4000, Point(-160, 490)) is none
  expect pulled(2280, Point(-400, 490)) is none
}

test "with wire to spare, any pull is followed, even out of the dish" (hand: Point) {
  expect (pulled(20_000, hand) is none) == hand.is_within(3, Point(-160, 490))
}

test "pushing a corner in shortens the wire, even if its spool has run out" {
  corners = [Point(-700, -500), Point(600, -610), Point(-283, 121), dish.second_terminal]
  wire = Wire.through(corners, each(9000, 5000)) else panic("the wire fits")
  grip = Grip.on(wire, corners[0]) else panic("the hand is on the wire")
  expect wire.length == 4993
  expect grip.pulled_to(Point(-680, -480)) is some(eased) and eased.length < 4993
}

test "a tiny piece that's far from the hand is kept" {
  wire = Wire.through([Point(0, 0), Point(8, 0), dish.second_terminal], 4000) else panic("it fits")
  grip = Grip.on(wire, Point(140, 850)) else panic("the hand is on the wire")
  expect grip.pulled_to(Point(200, 850)) is some(bent) and bent.pieces[..2] == wire.pieces[..2]
}

// A wire through any corners, which is held at one of them and pulled any way.
data Pull { corners: List<(i8, i8)>, held: u8, right: i8, down: i8 }

const endless = 1_000_000

fn Pull.wire(self, allowance: Allowance) -> Wire {
  points = @corners.map(((x, y)) => Point(Int(x) * 8, Int(y) * 8).kept_in_dish())
  Wire.through(points + [dish.second_terminal], allowance) else panic("the wire fits")
}

fn Pull.grip(self, allowance: Allowance) -> Grip {
  wire = @wire(allowance)
  hand = wire.pieces[Int(@held) % wire.pieces.size].to
  Grip.on(wire, hand) else panic("the hand is on the wire")
}

fn Pull.pulled(self, allowance: Allowance) -> Wire {
  grip = @grip(allowance)
  grip.pulled_to(grip.hand.moved(4.0 * F64(@right), 4.0 * F64(@down))) else @wire(allowance)
}

test "a pull leaves alone each piece that's over 5 cm along the wire from it" (pull: Pull) {
  (held, after) = (pull.grip(endless).held, pull.pulled(endless))
  var start = 0
  for piece in pull.wire(endless).pieces {
    end = start + piece.from.distance_to(piece.to)
    if end < held - 500 or start > held + 500 { expect after.pieces.has(piece) }
    start = end
  }
}

test "a pull that only just fits the spool is followed all the way" (pull: Pull) {
  free = pull.pulled(endless)
  expect pull.pulled(max(free.length, pull.wire(endless).length)).pieces == free.pieces
}

test "a wire of many slanting pieces can be pulled close to its end" {
  zigzag = List.filled_by(600, i => Point(150 + i % 2, 300 + i))
  wire = Wire.through(zigzag + [dish.second_terminal], 4000) else panic("the wire fits")
  grip = Grip.on(wire, Point(150, 880)) else panic("the hand is on the wire")
  expect grip.pulled_to(Point(250, 880)) is some(bent) and bent.points().any(point => point.x > 240)
}
