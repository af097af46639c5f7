// What the page knows, and all the ways that it changes.
import ./bench { Bench }
import ./board { Board }
import ./carry { Carry, Handle }
import ./challenge { Challenge }
import ./design { Edit, Fault, Floater }
import ./dish { Point }
import ./keeper { keeper }
import ./liquid
import ./paint/floaters
import ./paint/picture
import ./play { Play, Work }
import ./puzzle { Puzzle }
import ./scene { Scene }
import ./wire { Wire }

const reel_step = 2 * dish.centimeter

live saved = keeper(on.outside_change: catch_up())
pub live kept = @saved.value
pub live is_save_unreadable = @saved.is_unreadable

var playing = Play(@saved.value, @saved.value.board_named(@saved.value.level))
pub var shows_hint = false

// What a press on free liquid places. While it's none, a press works the wire.
pub var placing: Floater? = none
var carried: Carry? = none
var last_chosen: Point? = none

// Why a bead or boat was refused, and why a field's edit was. Each goes at the next change, but a
// field's outlasts the press that left the field.
var last_refusal: Fault? = none
pub var field_refusal: Fault? = none
var is_refused_in_this_press = false

pub live board = @playing.board
pub live draft = @playing.bench.draft
pub live threshold = @board.puzzle().threshold
pub live laid = @playing.bench.wire
pub live current = @playing.bench.current
pub live is_on = @playing.bench.is_on and @preview is none
pub live is_held = @playing.bench.is_held() or @carried is not none
pub live has_false_start = @playing.bench.has_false_start
pub live can_undo = @playing.bench.can_undo()
pub live can_redo = @playing.bench.can_redo()
pub live has_best_wire = @kept.best_wire(@board) is not none

// The puzzle as it would be if what's in the hand were put down, unless that's no change.
live preview = puzzle_in_hand()
live misplacement = if @carried is some(carry) { @draft?.fault_of(carry.change()) } else { none }
pub live refusal = if @carried is none { @last_refusal } else { @misplacement }
pub live chosen = chosen_spot()

live spikes = liquid.spikes(@laid.pieces, @current)
pub live outcome = (@preview else @board.puzzle()).judge(@laid, @current)

live hint = if @shows_hint { @board.hint() } else { none }

pub live hint_coils = if @shows_hint { @board.hint_coils() } else { [] }

pub live shown = Scene {
  wire: @laid,
  current: @current,
  is_on: @is_on,
  spikes: @spikes,
  outcome: @outcome,
  hint: @hint,
  is_arranging: @placing is not none,
  chosen: @chosen,
  is_misplaced: @misplacement is not none,
}

fn puzzle_in_hand() -> Puzzle? {
  (carry, before) = (try @carried, try @draft)
  after = before.after(carry.change())
  if after == before.sketch() { return none }
  Puzzle { ..before.puzzle(), beads: after.beads, boats: after.boats }
}

// An undo, or another tab, may have taken away what was chosen.
fn chosen_spot() -> Point? {
  if @carried is some(carry) { return carry.spot }
  if @placing is not none and (try @draft).spots().has(try @last_chosen) {
    @last_chosen
  } else {
    none
  }
}

fn catch_up() {
  name = @board.name()
  @playing.catch_up(@kept)
  if @board.name() != name { put_tools_away() }
}

pub fn open(name: Str) {
  if name == @board.name() { return }
  if @is_held { let_go() }
  @saved.read_again()
  next = @kept.board_named(name)
  put_tools_away()
  @playing = Play(@kept, next)
  @saved.change(it => it.level = next.name())
}

pub fn to_share() -> Challenge? { @playing.to_share() }

pub fn open_shared(sent: Challenge) {
  if @is_held { let_go() }
  @saved.change(it => it.collect(sent))
  open(sent.name())
}

pub fn remove_shared(sent: Challenge) {
  @saved.change(it => it.remove(sent))
  catch_up()
}

fn put_tools_away() {
  @shows_hint = false
  @placing = none
  forget_refusals()
}

fn forget_refusals() {
  @last_refusal = none
  if not @is_refused_in_this_press { @field_refusal = none }
}

// A key or a second finger in the middle of a drag is part of that drag.
pub fn begin_press() {
  if not @is_held { @is_refused_in_this_press = false }
}

pub fn copy_to_workshop(agreed: Work?) {
  if @is_held { let_go() }
  @saved.read_again()
  @playing.copy_to_workshop(@kept, agreed: agreed)
  put_tools_away()
  save()
}

// Any drag is let go first, so that it's saved with the win that it may have made.
fn work(change: fn(edit Bench)) {
  name = @board.name()
  if @is_held { let_go() }
  if @board.name() == name { work_and_save(change) }
}

// Every finished change goes through here, so that it's saved along with any win that it makes.
fn work_and_save(change: fn(edit Bench)) {
  // A tab that was frozen may not have heard of another's save. If that removed this puzzle, the
  // change mustn't fall on the dish that takes its place.
  name = @board.name()
  @saved.read_again()
  if @board.name() != name { return }

  var changed = @playing
  changed.work(change)
  @playing = changed
  forget_refusals()
  if not @is_held { save() }
}

fn save() {
  finished = @playing
  @saved.change(it => finished.save_to(edit it))
}

pub fn press(point: Point) {
  if @placing is some(kind) {
    @carried = Carry(kind, point, floater_at(point))
  } else {
    @playing.work(it => it.press(point))
  }
}

// A press takes what it's on. One that only comes near a tipped boat takes that last, since the
// boat may lie over another's ring.
fn floater_at(point: Point) -> Point? {
  if picture.floater_over(@shown, point) is some(spot) { return spot }
  if carry.nearest(point, handles()) is some(spot) { return spot }
  tipped = @outcome.boats.filter(boat => @is_on and boat.is_tipped)
  carry.nearest(point, tipped.map(boat => Handle {
    spot: boat.spot,
    seen_at: floaters.point_behind_tipped(boat),
  }))
}

// A lifted bead can be taken by its ring, or up where it's seen.
fn handles() -> List<Handle> {
  spots = @draft?.spots() else []
  lifted = @outcome.beads.filter(bead => @is_on and bead.is_lifted)
  spots.map(spot => Handle { spot, seen_at: spot })
    + lifted.map(bead => Handle { spot: bead.spot, seen_at: floaters.point_behind_lifted(bead) })
}

pub fn drag(point: Point) {
  if edit @carried is some(carry) { carry.drag(point) } else { @playing.work(it => it.drag(point)) }
}

pub fn release(point: Point) {
  if @carried is none { work_and_save(it => it.release(point)) } else { put_down() }
}

pub fn let_go() {
  if @carried is none { work_and_save(it => it.let_go()) } else { put_down() }
}

pub fn undo() { work(it => it.undo()) }

pub fn redo() { work(it => it.redo()) }

// This can't spoil a win, so the wire stays in the hand.
pub fn reverse_current() {
  put_down()
  work_and_save(it => it.reverse_current())
}

fn rewire(change: fn(edit Wire)) { work(it => it.rewire(change)) }

pub fn connect_or_switch() {
  if @laid.is_connected() {
    work(it => it.flip_switch())
  } else if not @laid.pieces.is_empty() {
    rewire(it => it.connect())
  }
}

pub fn lay_by(right: F64, down: F64) { rewire(it => it.lay_toward(it.tip().moved(right, down))) }

pub fn swing_by(right: F64, down: F64) { rewire(it => it.swing_to(it.tip().moved(right, down))) }

pub fn reel_in() { rewire(it => it.reel_in(reel_step)) }

pub fn clear() { rewire(it => it = Wire(it.allowance)) }

pub fn lay_best_wire() {
  // A win that's still in the hand, or one that this tab slept through, may be the best by now.
  let_go()
  @playing.lay_best_wire(@kept)
  save()
}

pub fn amend(change: Edit) {
  put_down()
  try_edit(change)
}

fn put_down() {
  carry = @carried.take() else return
  try_edit(carry.change())
}

fn try_edit(change: Edit) {
  var refused: Fault? = none
  work_and_save(it => it.amend(change) catch fault { refused = fault })
  @last_refusal = refused
  match change {
    :add(_, spot) => if refused is none { @last_chosen = spot }
    :move(from, to) => @last_chosen = if refused is none { to } else { from }
    :remove(_) => {}
    :title(_) | :threshold(_) | :spool_cm(_) => answer_field(refused)
  }
}

pub fn answer_field(refused: Fault?) {
  @last_refusal = none
  @field_refusal = refused
  @is_refused_in_this_press = refused is not none
}

pub fn choose_tool(kind: Floater?) {
  if @is_held { let_go() }
  @placing = kind
  forget_refusals()
}

pub fn add_another() {
  put_down()
  amend(:add(@placing else return, (@draft else return).free_spot()))
}

pub fn choose_next() {
  put_down()
  spots = @draft?.spots() else return
  at = if @chosen is some(spot) { spots.find(spot) } else { none }
  @last_chosen = spots.get((at else -1) + 1) else spots.first()
}

pub fn move_chosen(right: F64, down: F64) {
  put_down()
  spot = @chosen else return
  amend(:move(spot, spot.moved(right, down)))
}

pub fn remove_chosen() {
  put_down()
  amend(:remove(@chosen else return))
}

pub fn toggle_hint() { @shows_hint = @draft is none and not @shows_hint }
