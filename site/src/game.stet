// What the page knows, and all the ways that it changes. To add a key or a button, write a function
// here that passes its change to `act`, as `undo` does.
import ./board { Board }
import ./carry { Carry }
import ./challenge { Challenge }
import ./design { Edit, Fault, Floater }
import ./dish { Point }
import ./keeper { keeper }
import ./liquid
import ./picking
import ./play { Play }
import ./puzzle { Puzzle }
import ./refusals
import ./scene { Scene }
import ./wire { Wire }
import ./work { Work }

const reel_step = 2 * dish.centimeter

live saved = keeper(on.outside_change: catch_up())
pub live kept = @saved.value
pub live is_save_unreadable = @saved.is_unreadable

var playing = Play(@saved.value, @saved.value.board_named(@saved.value.level))
pub var shows_hint = false

// What a press on free liquid places. While it's none, a press works the wire.
pub var placing: Floater? = none
pub var carried: Carry? = none
var last_chosen: Point? = none

pub live board = @playing.board
pub live draft = @playing.bench.draft
pub live threshold = @board.puzzle().threshold
pub live laid = @playing.bench.wire
pub live current = @playing.bench.current
pub live is_on = @playing.bench.is_on and @preview is none
pub live is_held = @playing.bench.is_held() or @carried is not none
pub live has_false_start = @playing.bench.has_false_start
pub live can_undo = @playing.bench.can_undo()
pub live can_redo = @playing.bench.can_redo()
pub live has_best_wire = @kept.best_wire(@board) is not none

// The puzzle as it would be if what's in the hand were put down, unless that's no change.
live preview = puzzle_in_hand()
pub live chosen = chosen_spot()

live spikes = liquid.spikes(@laid.pieces, @current)
pub live outcome = (@preview else @board.puzzle()).judge(@laid, @current)

live hint = if @shows_hint { @board.hint() } else { none }

pub live hint_coils = if @shows_hint { @board.hint_coils() } else { [] }

pub live shown = Scene {
  wire: @laid,
  current: @current,
  is_on: @is_on,
  spikes: @spikes,
  outcome: @outcome,
  hint: @hint,
  is_arranging: @placing is not none,
  chosen: @chosen,
  is_misplaced: refusals.of_hand is not none,
}

fn puzzle_in_hand() -> Puzzle? {
  (carry, before) = (try @carried, try @draft)
  after = before.after(carry.change())
  if after == before.sketch() { return none }
  Puzzle { ..before.puzzle(), beads: after.beads, boats: after.boats }
}

// An undo, or another tab, may have taken away what was chosen.
fn chosen_spot() -> Point? {
  if @carried is some(carry) { return carry.spot }
  if @placing is not none and (try @draft).spots().has(try @last_chosen) {
    @last_chosen
  } else {
    none
  }
}

// Every finished change to the wire, the switch or the draft is made here, and saved along with any
// win that it makes. Any drag is ended first, so that its own win counts. A change that can't spoil
// a win may leave the wire in the hand, by `keeps_wire`, and is then saved when that drag ends.
fn act<E>(change: fn(edit Play) fails E, keeps_wire: Bool = false) {
  // A tab that was frozen may not have heard of another's save. If that removed this puzzle, the
  // change mustn't fall on the dish that takes its place.
  name = @board.name()
  get_ready(keeps_wire: keeps_wire)
  if @board.name() != name { return }

  var changed = @playing
  change(edit changed)
  @playing = changed
  refusals.forget()
  if not @is_held { @saved.change(it => changed.save_to(edit it)) }
}

// Ends any drag, and takes on whatever other tabs have saved.
fn get_ready(keeps_wire: Bool = false) {
  if not (keeps_wire and @playing.bench.is_held()) { end_drag() }
  @saved.read_again()
}

fn catch_up() {
  name = @board.name()
  @playing.catch_up(@kept)
  if @board.name() != name { put_tools_away() }
}

fn put_tools_away() {
  @shows_hint = false
  @placing = none
  refusals.forget()
}

pub fn press(point: Point) {
  if @placing is some(kind) {
    @carried = Carry(kind, point, picking.floater_at(@shown, point))
  } else {
    @playing.change_bench(it => it.press(point))
  }
}

pub fn drag(point: Point) {
  if edit @carried is some(carry) {
    carry.drag(point)
  } else {
    @playing.change_bench(it => it.drag(point))
  }
}

// Makes a finished change of whatever is in the hand. A wire snaps to the terminal only if the
// player has let go of it there, and not if its drag is cut short.
pub fn end_drag(let_go_at: Point? = none) {
  if not @is_held { return }
  if @carried.take() is some(carry) { return amend(carry.change()) }
  act(
    play => play.change_bench(it => {
      if let_go_at is some(point) { it.release(point) } else { it.let_go() }
    }),
    keeps_wire: true,
  )
}

pub fn undo() { act(play => play.change_bench(it => it.undo())) }

pub fn redo() { act(play => play.change_bench(it => it.redo())) }

pub fn reverse_current() {
  act(play => play.change_bench(it => it.reverse_current()), keeps_wire: true)
}

fn rewire(change: fn(edit Wire)) { act(play => play.change_bench(it => it.rewire(change))) }

pub fn connect_or_switch() {
  if @laid.is_connected() {
    act(play => play.change_bench(it => it.flip_switch()))
  } else if not @laid.pieces.is_empty() {
    rewire(it => it.connect())
  }
}

pub fn lay_by(right: F64, down: F64) { rewire(it => it.lay_toward(it.tip().moved(right, down))) }

pub fn swing_by(right: F64, down: F64) { rewire(it => it.swing_to(it.tip().moved(right, down))) }

pub fn reel_in() { rewire(it => it.reel_in(reel_step)) }

pub fn clear() { rewire(it => it = Wire(it.allowance)) }

pub fn lay_best_wire() {
  // The wire that's there is saved first, since it may be the best: its win may still be in the
  // hand, or another tab's save may have overwritten it.
  act(play => play.change_bench(it => it.let_go()), keeps_wire: true)
  act(play => play.lay_best_wire(@kept))
}

pub fn toggle_hint() { @shows_hint = @draft is none and not @shows_hint }

// The Workshop has no win to spoil, and an edit that's refused has to leave the wire as it was.
pub fn amend(change: Edit) {
  var refused: Fault? = none
  act(
    play => play.change_bench(it => it.amend(change) catch fault { refused = fault }),
    keeps_wire: true,
  )
  refusals.answer(change, refused)
  match change {
    :add(_, spot) => if refused is none { @last_chosen = spot }
    :move(from, to) => @last_chosen = if refused is none { to } else { from }
    :remove(_) | :title(_) | :threshold(_) | :spool_cm(_) => {}
  }
}

// What the Workshop's toolbox and its keys can ask for.
pub type Arranging = tool(Floater?) | add | choose_next | move(right: F64, down: F64) | remove

pub fn arrange(step: Arranging) {
  // What's chosen, and which spots are free, depend on where a drag ends.
  end_drag()
  match step {
    :tool(kind) => {
      @placing = kind
      refusals.forget()
    }
    :add => amend(:add(@placing else return, (@draft else return).free_spot()))
    :choose_next => {
      spots = @draft?.spots() else return
      at = if @chosen is some(spot) { spots.find(spot) } else { none }
      @last_chosen = spots.get((at else -1) + 1) else spots.first()
    }
    :move(right, down) => {
      spot = @chosen else return
      amend(:move(spot, spot.moved(right, down)))
    }
    :remove => amend(:remove(@chosen else return))
  }
}

// Whatever goes to another board calls `get_ready` itself, since it goes on even if another tab has
// removed the one that it's leaving.
pub fn open(name: Str) {
  if name == @board.name() { return }
  get_ready()
  next = @kept.board_named(name)
  put_tools_away()
  @playing = Play(@kept, next)
  @saved.change(it => it.level = next.name())
}

pub fn open_shared(sent: Challenge) {
  get_ready()
  @saved.change(it => it.collect(sent))
  open(sent.name())
}

pub fn copy_to_workshop(agreed: Work?) {
  get_ready()
  act(play => play.copy_to_workshop(@kept, agreed: agreed))
  put_tools_away()
}

pub fn remove_shared(sent: Challenge) {
  @saved.change(it => it.remove(sent))
  catch_up()
}

pub fn to_share() -> Challenge? { @playing.to_share() }
