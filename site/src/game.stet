// What the page knows, and all the ways that it changes.
import storage
import ./bench { Bench }
import ./dish { Point }
import ./levels { Level }
import ./liquid
import ./scene { Scene }
import ./wire { Wire }
import ./progress { Progress }

const reel_step = 2 * dish.centimeter

live saved = storage.slot("progress", Progress {})
pub live kept = @saved.value

pub var level = @saved.value.level
pub var apparatus = set_up(@saved.value, @saved.value.level)
pub var shows_hint = false

pub live laid = @apparatus.wire
pub live current = @apparatus.current
pub live is_on = @apparatus.is_on

live spikes = liquid.spikes(@laid.pieces, @current)
pub live outcome = @level.puzzle().judge(@laid, @current)

live hint = if @shows_hint { some(@level.solution()) } else { none }

pub live shown = Scene {
  wire: @laid,
  current: @current,
  is_on: @is_on,
  spikes: @spikes,
  outcome: @outcome,
  hint: @hint,
}

// The open dish has no verdict to spoil, so it starts out switched on.
fn set_up(from: Progress, chosen: Level) -> Bench {
  var fresh = Bench(from.wire_for(chosen))
  if chosen == :open_dish { fresh.flip_switch() }
  fresh
}

pub fn open(chosen: Level) {
  if chosen == @level { return }
  @level = chosen
  @shows_hint = false
  @apparatus = set_up(@kept, chosen)
  @saved.change(it => it.level = chosen)
}

// Every finished change goes through here, so that it's saved along with any win that it makes.
fn work(change: fn(edit Bench)) {
  var changed = @apparatus
  change(edit changed)
  @apparatus = changed
  if @apparatus.is_held() { return }
  (played, finished, is_won) = (@level, @laid, @shown.is_won())
  @saved.change(it => it.record(played, finished, is_won))
}

pub fn press(point: Point) { @apparatus.press(point) }

pub fn drag(point: Point) { @apparatus.drag(point) }

pub fn release(point: Point) { work(it => it.release(point)) }

pub fn cancel() { work(it => it.cancel()) }

pub fn undo() { work(it => it.undo()) }

pub fn redo() { work(it => it.redo()) }

pub fn reverse_current() { work(it => it.reverse_current()) }

fn rewire(change: fn(edit Wire)) { work(it => it.rewire(change)) }

pub fn connect_or_switch() {
  if @laid.is_connected() {
    work(it => it.flip_switch())
  } else if not @laid.pieces.is_empty() {
    rewire(it => it.connect())
  }
}

pub fn lay_by(right: F64, down: F64) { rewire(it => it.lay_toward(it.tip().moved(right, down))) }

pub fn reel_in() { rewire(it => it.reel_in(reel_step)) }

pub fn clear() { rewire(it => it = Wire(it.allowance)) }

pub fn toggle_hint() { @shows_hint = not @shows_hint }
