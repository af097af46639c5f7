// A bead or a boat that's in the hand. The draft isn't edited until it's put down.
import ./design { Edit, Floater }
import ./dish { Point }

// A hand has to move this far to carry anything off, so that a tap only chooses it.
const tremor = 22

pub type Carry { kind: Floater, from: Point?, pressed_at: Point, pub readonly spot: Point }

// Picks up what stands at `from`, or else a new one of this kind.
pub fn Carry.new(kind: Floater, hand: Point, from: Point?) -> Carry {
  Carry { kind, from, pressed_at: hand, spot: from else hand }
}

pub fn Carry.drag(edit self, hand: Point) {
  start = @from else @pressed_at
  if @spot == start and hand.is_within(tremor, @pressed_at) { return }
  @spot = start.moved(F64(hand.x - @pressed_at.x), F64(hand.y - @pressed_at.y))
}

// What putting it down here would do.
pub fn Carry.change(self) -> Edit {
  if @from is some(from) { :move(from, @spot) } else { :add(@kind, @spot) }
}
