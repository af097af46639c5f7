// A hairpin of 2,280, which is held halfway up its left side.
fn pulled(allowance: Allowance, hand: Point) -> Wire? {
  hairpin = try Wire.through([Point(-160, 0), Point(160, 0), dish.second_terminal], allowance)
  (try Grip.on(hairpin, Point(-160, 490))).pulled_to(hand)
}

test "a pull moves the spot that's held, and leaves the other strand alone" {
  points = (pulled(4000, Point(-400, 490)) else panic("the wire moves")).points()
  expect points.has(Point(-400, 490)) and points.has(Point(-160, 0)) and points.has(Point(160, 490))
}

test "a pull stops where the spool runs out" {
  wire = pulled(2380, Point(-900, 490)) else panic("the wire moves")
  expect 2365 < wire.length <= 2380
}

test "a hand that hasn't moved, or a taut wire, bends nothing" {
  expect pulled(4000, Point(-160, 490)) is none
  expect pulled(2280, Point(-400, 490)) is none
}

test "with wire to spare, any pull is followed, even out of the dish" (hand: Point) {
  expect (pulled(20_000, hand) is none) == hand.is_within(3, Point(-160, 490))
}

test "pushing a corner in shortens the wire, even if its spool has run out" {
  corners = [Point(-700, -500), Point(600, -610), Point(-283, 121), dish.second_terminal]
  wire = Wire.through(corners, each(9000, 5000)) else panic("the wire fits")
  grip = Grip.on(wire, corners[0]) else panic("the hand is on the wire")
  expect wire.length == 4995
  expect grip.pulled_to(Point(-680, -480)) is some(eased) and eased.length < 4995
}
