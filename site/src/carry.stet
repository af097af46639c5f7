// A bead or a boat that's in the hand. The draft isn't edited until it's put down.
import ./design { Edit, Floater }
import ./dish { Point }

// This is less than the gap that a puzzle keeps, so a press on any free spot places a new one.
const grab_distance = 120

// A hand has to move this far to carry anything off, so that a tap only chooses it.
const tremor = 22

// Something that can be picked up, and the point of the dish that it seems to be at.
pub data Handle { spot: Point, seen_at: Point }

pub type Carry { kind: Floater, from: Point?, pressed_at: Point, pub readonly spot: Point }

// The spot of whatever is nearest the hand, if that's in reach.
pub fn nearest(hand: Point, handles: [Handle]) -> Point? {
  in_reach = handles.filter(handle => handle.seen_at.is_within(grab_distance, hand))
  in_reach.min_by(handle => handle.seen_at.distance_to(hand))?.spot
}

// Picks up what stands at `from`, or else a new one of this kind.
pub fn Carry.new(kind: Floater, hand: Point, from: Point?) -> Carry {
  Carry { kind, from, pressed_at: hand, spot: from else hand }
}

pub fn Carry.drag(edit self, hand: Point) {
  start = @from else @pressed_at
  if @spot == start and hand.is_within(tremor, @pressed_at) { return }
  @spot = start.moved(F64(hand.x - @pressed_at.x), F64(hand.y - @pressed_at.y))
}

// What putting it down here would do.
pub fn Carry.change(self) -> Edit {
  if @from is some(from) { :move(from, @spot) } else { :add(@kind, @spot) }
}
