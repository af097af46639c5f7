// What the page knows, and all the ways that it changes.
import storage
import ./bench { Bench }
import ./board { Board }
import ./design { Edit, Fault }
import ./dish { Point }
import ./liquid
import ./play { Play }
import ./scene { Scene }
import ./wire { Wire }
import ./progress { Progress }

const reel_step = 2 * dish.centimeter

live saved = storage.slot("progress", Progress(), on.outside_change: catch_up())
pub live kept = @saved.value
pub live is_save_unreadable = @saved.is_unreadable

var playing = Play(@saved.value, @saved.value.board_named(@saved.value.level))
pub var shows_hint = false

// Why the latest edit was refused. It goes at the next change.
pub var refusal: Fault? = none

pub live board = @playing.board
pub live draft = @playing.bench.draft
pub live threshold = @board.puzzle().threshold
pub live laid = @playing.bench.wire
pub live current = @playing.bench.current
pub live is_on = @playing.bench.is_on
pub live is_held = @playing.bench.is_held()
pub live has_false_start = @playing.bench.has_false_start
pub live can_undo = @playing.bench.can_undo()
pub live can_redo = @playing.bench.can_redo()
pub live has_best_wire = @kept.best_wire(@board) is not none

live spikes = liquid.spikes(@laid.pieces, @current)
pub live outcome = @board.puzzle().judge(@laid, @current)

live hint = if @shows_hint { @board.hint() } else { none }

pub live hint_coils = if @shows_hint { @board.hint_coils() } else { [] }

pub live shown = Scene {
  wire: @laid,
  current: @current,
  is_on: @is_on,
  spikes: @spikes,
  outcome: @outcome,
  hint: @hint,
}

fn catch_up() { @playing.catch_up(@kept) }

pub fn open(name: Str) {
  if name == @board.name() { return }
  if @is_held { let_go() }
  @saved.read_again()
  chosen = @kept.board_named(name)
  @shows_hint = false
  @refusal = none
  @playing = Play(@kept, chosen)
  @saved.change(it => it.level = chosen.name())
}

// Every finished change goes through here, so that it's saved along with any win that it makes.
fn work(change: fn(edit Bench)) {
  // A tab that was frozen may not have heard of another's save.
  @saved.read_again()

  var changed = @playing
  changed.work(change)
  @playing = changed
  @refusal = none
  if not @is_held { save() }
}

fn save() {
  finished = @playing
  @saved.change(it => finished.save_to(edit it))
}

pub fn press(point: Point) { @playing.work(it => it.press(point)) }

pub fn drag(point: Point) { @playing.work(it => it.drag(point)) }

pub fn release(point: Point) { work(it => it.release(point)) }

pub fn let_go() { work(it => it.let_go()) }

pub fn undo() { work(it => it.undo()) }

pub fn redo() { work(it => it.redo()) }

pub fn reverse_current() { work(it => it.reverse_current()) }

fn rewire(change: fn(edit Wire)) { work(it => it.rewire(change)) }

pub fn connect_or_switch() {
  if @laid.is_connected() {
    work(it => it.flip_switch())
  } else if not @laid.pieces.is_empty() {
    rewire(it => it.connect())
  }
}

pub fn lay_by(right: F64, down: F64) { rewire(it => it.lay_toward(it.tip().moved(right, down))) }

pub fn swing_by(right: F64, down: F64) { rewire(it => it.swing_to(it.tip().moved(right, down))) }

pub fn reel_in() { rewire(it => it.reel_in(reel_step)) }

pub fn clear() { rewire(it => it = Wire(it.allowance)) }

pub fn lay_best_wire() {
  // A win that's still in the hand, or one that this tab slept through, may be the best by now.
  let_go()
  @playing.lay_best_wire(@kept)
  save()
}

pub fn amend(change: Edit) {
  var refused: Fault? = none
  work(it => it.amend(change) catch fault { refused = fault })
  @refusal = refused
}

pub fn refuse(fault: Fault) { @refusal = fault }

pub fn toggle_hint() { @shows_hint = @draft is none and not @shows_hint }
