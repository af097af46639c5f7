// The apparatus as the player works it: the wire, the switch, the battery and the hand.
import extra/undo
import ./dish { Point, second_terminal }
import ./field { Current }
import ./grip { Grip }
import ./wire { Wire }

// A hand that's this near the second terminal is on it, so a wire that's let go there is connected.
pub const snap_distance = 90

// A hand has to move this far to lay another piece, so that its tremors cost no wire.
const shortest_piece = 22

// A press this far beyond the liquid still counts, so that the terminals are easy to hit.
const rim_margin = 120

// A gesture keeps the wire as it found it, to make one step of history.
// One that has a grip is reshaping a finished wire, and any other is laying more.
type Gesture { before: Wire, grip: Grip? = none }

pub type Bench {
  pub readonly wire: Wire,
  pub readonly current: Current = :forward,
  pub readonly is_on: Bool = false,
  // The player has tried to start at the second terminal, and has laid nothing since.
  pub readonly has_false_start: Bool = false,
  gesture: Gesture? = none,
  // A step keeps just the wire's points, so that no step can bring another spool with it.
  history: undo.History<List<Point>>,
}
  // Current only flows in a wire that joins the two terminals.
  claim if @is_on { @wire.is_connected() }
  // Whatever a gesture leaves on the bench comes from the same spool.
  claim if @gesture is some(gesture) { gesture.before.allowance == @wire.allowance }
  claim if @gesture?.grip is some(grip) { grip.allowance == @wire.allowance }

pub fn Bench.new(take wire: Wire) -> Bench {
  claim result.wire == wire and not result.is_on

  Bench { wire, history: undo.History<List<Point>>.new(max_steps: 200) }
}

pub fn Bench.is_held(self) -> Bool { @gesture is not none }

pub fn Bench.can_undo(self) -> Bool { @history.can_undo() }

pub fn Bench.can_redo(self) -> Bool { @history.can_redo() }

// Breaking the circuit also switches it off.
fn Bench.set_wire(edit self, take wire: Wire) {
  proved require wire.allowance == @wire.allowance

  @is_on = @is_on and wire.is_connected()
  @has_false_start = false
  @wire = wire
}

fn is_on_second_terminal(hand: Point) -> Bool {
  hand.kept_in_dish().is_within(snap_distance, second_terminal)
}

pub fn Bench.press(edit self, point: Point) {
  claim @wire.allowance == old @wire.allowance

  if @is_held() or not point.is_within(dish.radius + rim_margin, dish.middle) { return }
  if @wire.pieces.is_empty() and is_on_second_terminal(point) {
    @has_false_start = true
  } else if not @wire.is_connected() {
    @gesture = Gesture { before: @wire }
    @lay_toward(point)
  } else if Grip.on(@wire, point) is some(held) {
    @gesture = Gesture { before: @wire, grip: held }
  }
}

pub fn Bench.drag(edit self, point: Point) {
  claim @wire.allowance == old @wire.allowance

  gesture = @gesture else return
  if gesture.grip is some(held) {
    @set_wire(held.pulled_to(point) else gesture.before)
  } else {
    @lay_toward(point)
  }
}

fn Bench.lay_toward(edit self, point: Point) {
  if point.kept_in_dish().is_within(shortest_piece, @wire.tip()) { return }
  var wire = @wire
  wire.lay_toward(point)
  @set_wire(wire)
}

pub fn Bench.release(edit self, point: Point) {
  claim @wire.allowance == old @wire.allowance

  if @is_held() and is_on_second_terminal(point) { @wire.connect() }

  @let_go()
}

// Ends any gesture, and keeps what it has done.
pub fn Bench.let_go(edit self) {
  claim not @is_held() and @wire == old @wire and @is_on == old @is_on

  gesture = @gesture.take() else return
  if gesture.before != @wire { @history.record(gesture.before.points()) }
}

// Changes the wire as one step of history, which ends any gesture first.
pub fn Bench.rewire(edit self, change: fn(edit Wire)) {
  claim @wire.allowance == old @wire.allowance

  @let_go()
  var wire = @wire
  change(edit wire)
  if wire != @wire { @history.record(@wire.points()) }
  @set_wire(wire)
}

// The wire as it was before any gesture that's under way.
pub fn Bench.settled_wire(self) -> Wire {
  claim @is_held() or result == @wire

  @gesture?.before else @wire
}

// Takes on a wire that was made elsewhere, as a step that can be undone. This switches off, so that
// nothing is shown as won until the player switches on, which saves the win.
pub fn Bench.adopt(edit self, wire: Wire) {
  proved require wire.allowance == @wire.allowance
  claim if wire == old @settled_wire() {
    identical(self, old self)
  } else {
    @wire == wire and not @is_held() and not @is_on
  }

  if wire == @settled_wire() { return }
  @let_go()
  @history.record(@wire.points())
  @is_on = false
  @set_wire(wire)
}

// Lays an earlier wire again, as one step of history, and switches off.
pub fn Bench.restore(edit self, wire: Wire) {
  proved require wire.allowance == @wire.allowance
  claim @wire == wire and not @is_held() and not @is_on

  @let_go()
  @adopt(wire)
  @is_on = false
}

pub fn Bench.undo(edit self) {
  claim @wire.allowance == old @wire.allowance

  @let_go()
  var points = @wire.points()
  if @history.undo(edit points) { @lay_again(points) }
}

pub fn Bench.redo(edit self) {
  claim @wire.allowance == old @wire.allowance

  @let_go()
  var points = @wire.points()
  if @history.redo(edit points) { @lay_again(points) }
}

fn Bench.lay_again(edit self, points: [Point]) {
  @set_wire(Wire.through(points, @wire.allowance) else panic("an earlier wire outgrew its spool"))
}

pub fn Bench.flip_switch(edit self) {
  claim @is_on == (not old @is_on and @wire.is_connected())
  claim @wire == old @wire and @current == old @current

  @is_on = not @is_on and @wire.is_connected()
}

pub fn Bench.reverse_current(edit self) {
  claim @current != old @current and @wire == old @wire and @is_on == old @is_on

  @current = @current.flipped()
}
