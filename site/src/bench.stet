// The apparatus as the player works it: the wire, the switch, the battery and the hand.
import extra/undo
import ./design { Design, Edit, Fault }
import ./dish { Point, second_terminal }
import ./field { Current }
import ./grip { Grip }
import ./wire { Wire }
import ./work { Work }

// A hand that's this near the second terminal is on it, so a wire that's let go there is connected.
pub const snap_distance = 90

// A hand has to move this far to lay another piece, so that its tremors cost no wire.
const shortest_piece = 22

// A press this far beyond the liquid still counts, so that the terminals are easy to hit.
const rim_margin = 120

// A gesture keeps the wire as it found it, to make one step of history.
// One that has a grip is reshaping a finished wire, and any other is laying more.
type Gesture { before: Wire, grip: Grip? = none }

pub type Bench {
  pub readonly wire: Wire,
  // Only the Workshop's bench has a draft.
  pub readonly draft: Design?,
  pub readonly current: Current = :forward,
  pub readonly is_on: Bool = false,
  // The player has tried to start at the second terminal, and has laid nothing since.
  pub readonly has_false_start: Bool = false,
  gesture: Gesture? = none,
  history: undo.History<Work>,
}
  // A draft's wire comes from the draft's own spool, through any edit or undo.
  claim if @draft is some(draft) { @wire.allowance == draft.allowance() }
  // Current only flows in a wire that joins the two terminals.
  claim if @is_on { @wire.is_connected() }
  // Whatever a gesture leaves on the bench comes from the same spool.
  claim if @gesture is some(gesture) { gesture.before.allowance == @wire.allowance }
  claim if @gesture?.grip is some(grip) { grip.allowance == @wire.allowance }

pub fn Bench.new(take wire: Wire, take draft: Design? = none) -> Bench {
  proved require if draft is some(design) { wire.allowance == design.allowance() }
  claim result.wire == wire and result.draft == draft and not result.is_on

  Bench { wire, draft, history: undo.History<Work>.new(max_steps: 200) }
}

// A bench never gains or loses a draft, and one that has none keeps its spool.
spec fn Bench.can_take(self, wire: Wire, draft: Design?) -> Bool {
  match draft {
    some(design) => @draft is not none and wire.allowance == design.allowance()
    none => @draft is none and wire.allowance == @wire.allowance
  }
}

fn Bench.work_with(self, wire: Wire) -> Work { Work { points: wire.points(), draft: @draft } }

pub fn Bench.is_held(self) -> Bool { @gesture is not none }

pub fn Bench.can_undo(self) -> Bool { @history.can_undo() }

pub fn Bench.can_redo(self) -> Bool { @history.can_redo() }

// Breaking the circuit also switches it off.
fn Bench.set_wire(edit self, take wire: Wire) {
  proved require wire.allowance == @wire.allowance

  @is_on = @is_on and wire.is_connected()
  @has_false_start = false
  @wire = wire
}

fn is_on_second_terminal(hand: Point) -> Bool {
  hand.kept_in_dish().is_within(snap_distance, second_terminal)
}

pub fn Bench.press(edit self, point: Point) {
  claim @wire.allowance == old @wire.allowance

  if @is_held() or not point.is_within(dish.radius + rim_margin, dish.middle) { return }
  if @wire.pieces.is_empty() and is_on_second_terminal(point) {
    @has_false_start = true
  } else if not @wire.is_connected() {
    @gesture = Gesture { before: @wire }
    @lay_toward(point)
  } else if Grip.on(@wire, point) is some(held) {
    @gesture = Gesture { before: @wire, grip: held }
  }
}

pub fn Bench.drag(edit self, point: Point) {
  claim @wire.allowance == old @wire.allowance

  gesture = @gesture else return
  if gesture.grip is some(held) {
    @set_wire(held.pulled_to(point) else gesture.before)
  } else {
    @lay_toward(point)
  }
}

fn Bench.lay_toward(edit self, point: Point) {
  if point.kept_in_dish().is_within(shortest_piece, @wire.tip()) { return }
  var wire = @wire
  wire.lay_toward(point)
  @set_wire(wire)
}

pub fn Bench.release(edit self, point: Point) {
  claim @wire.allowance == old @wire.allowance

  if @is_held() and is_on_second_terminal(point) { @wire.connect() }

  @let_go()
}

// Ends any gesture, and keeps what it has done.
pub fn Bench.let_go(edit self) {
  claim not @is_held() and @wire == old @wire and @is_on == old @is_on

  gesture = @gesture.take() else return
  if gesture.before != @wire { @history.record(@work_with(gesture.before)) }
}

// Changes the wire as one step of history, which ends any gesture first.
pub fn Bench.rewire(edit self, change: fn(edit Wire)) {
  claim @wire.allowance == old @wire.allowance

  @let_go()
  var wire = @wire
  change(edit wire)
  if wire != @wire { @history.record(@work_with(@wire)) }
  @set_wire(wire)
}

// The wire as it was before any gesture that's under way.
pub fn Bench.settled_wire(self) -> Wire {
  claim @is_held() or result == @wire

  @gesture?.before else @wire
}

// Takes on a wire and a draft that were made elsewhere, as a step that can be undone. This switches
// off, so that nothing is shown as won until the player switches on, which saves the win.
pub fn Bench.adopt(edit self, wire: Wire, draft: Design?) {
  proved require @can_take(wire, draft)
  claim if wire == old @settled_wire() and draft == old @draft {
    identical(self, old self)
  } else {
    @wire == wire and @draft == draft and not @is_held() and not @is_on
  }

  if wire == @settled_wire() and draft == @draft { return }
  @let_go()
  @history.record(@work_with(@wire))
  @is_on = false
  @has_false_start = false
  (@wire, @draft) = (wire, draft)
}

// Replaces the wire and any draft, as one step of history, and switches off.
pub fn Bench.restore(edit self, wire: Wire, draft: Design?) {
  proved require @can_take(wire, draft)
  claim @wire == wire and @draft == draft and not @is_held() and not @is_on

  @let_go()
  @adopt(wire, draft)
  @is_on = false
}

// Edits the draft, if there is one, as one step of history.
pub fn Bench.amend(edit self, change: Edit) {
  claim (old self).can_take(@wire, @draft)

  // An edit that's refused changes nothing, and leaves nothing to undo.
  claim if fails { identical(self, old self) }

  // One that's taken does just what was asked, switches off, and leaves the wire where it lies.
  claim if succeeds and old @draft is some(before) {
    @draft is some(draft) and draft.sketch() == before.after(change)
  }

  claim if @draft == old @draft { identical(self, old self) } else { not @is_on }
  claim @wire.pieces == old @wire.pieces

  before = @draft else return
  draft = before.after(change).checked()
  if draft == before { return }
  wire = Wire.through(@wire.points(), draft.allowance())
    else fail Fault.wire_needs(@wire.needs().ceil_div(dish.centimeter))
  @restore(wire, draft)
}

pub fn Bench.undo(edit self) {
  claim (old self).can_take(@wire, @draft)

  @let_go()
  var step = @work_with(@wire)
  if @history.undo(edit step) { @go_to(step) }
}

pub fn Bench.redo(edit self) {
  claim (old self).can_take(@wire, @draft)

  @let_go()
  var step = @work_with(@wire)
  if @history.redo(edit step) { @go_to(step) }
}

// Undoing an edit is an edit too, and switches off.
fn Bench.go_to(edit self, step: Work) {
  proved require not @is_held()

  if @draft is some(now) and step.draft is some(then) and then != now {
    @is_on = false
    (@wire, @draft) = (Wire(then.allowance()), then)
  }

  @set_wire(
    Wire.through(step.points, @wire.allowance) else panic("an earlier wire outgrew its spool")
  )
}

pub fn Bench.flip_switch(edit self) {
  claim @is_on == (not old @is_on and @wire.is_connected())
  claim @wire == old @wire and @current == old @current

  @is_on = not @is_on and @wire.is_connected()
}

pub fn Bench.reverse_current(edit self) {
  claim @current != old @current and @wire == old @wire and @is_on == old @is_on

  @current = @current.flipped()
}
