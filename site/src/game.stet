// What the page knows, and all the ways that it changes.
import ./bench { Bench }
import ./dish { Point }
import ./levels { Level }
import ./liquid
import ./scene { Scene }
import ./wire { Wire }

const reel_step = 2 * dish.centimeter

pub var level = Level.first_loop
pub var apparatus = Bench(Wire(Level.first_loop.allowance()))

pub live laid = @apparatus.wire
pub live current = @apparatus.current
pub live is_on = @apparatus.is_on

live spikes = liquid.spikes(@laid, @current)
pub live outcome = @level.puzzle().judge(@laid, @current)

pub live shown = Scene {
  wire: @laid,
  current: @current,
  is_on: @is_on,
  spikes: @spikes,
  outcome: @outcome,
}

pub fn press(point: Point) { @apparatus.press(point) }

pub fn drag(point: Point) { @apparatus.drag(point) }

pub fn release(point: Point) { @apparatus.release(point) }

pub fn cancel() { @apparatus.cancel() }

pub fn undo() { @apparatus.undo() }

pub fn redo() { @apparatus.redo() }

pub fn connect() { @apparatus.rewire(it => it.connect()) }

pub fn reel_in() { @apparatus.rewire(it => it.reel_in(reel_step)) }

pub fn clear() { @apparatus.rewire(it => it = Wire(it.allowance)) }

pub fn flip_switch() { @apparatus.flip_switch() }

pub fn reverse_current() { @apparatus.reverse_current() }
