// What the page knows, and all the ways that it changes.
import ./bench { Bench }
import ./dish { Point }
import ./levels { Level }
import ./wire { Wire }

const reel_step = 2 * dish.centimeter

pub var level = Level.first_loop
pub var apparatus = Bench(Wire(Level.first_loop.allowance()))

pub live laid = @apparatus.wire

pub fn press(point: Point) { @apparatus.press(point) }

pub fn drag(point: Point) { @apparatus.drag(point) }

pub fn release(point: Point) { @apparatus.release(point) }

pub fn cancel() { @apparatus.cancel() }

pub fn undo() { @apparatus.undo() }

pub fn redo() { @apparatus.redo() }

pub fn connect() { @apparatus.rewire(it => it.connect()) }

pub fn reel_in() { @apparatus.rewire(it => it.reel_in(reel_step)) }

pub fn clear() { @apparatus.rewire(it => it = Wire(it.allowance)) }
