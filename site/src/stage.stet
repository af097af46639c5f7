// The canvas, with its frame loop and its pointer.
import browser
import ./camera
import ./dish { Point }
import ./game
import ./paint/copper
import ./paint/shapes { Pen }
import ./paint/tabletop

pub view Stage() {
  // Only one pointer works the wire at a time, so a second finger can't drag it astray.
  var holder: Int? = none

  <canvas
    role="img"
    aria-label="A dish of magnetic liquid"
    on.mount={await animate(element)}
    on.pointerdown={
      if event.button != 0 or game.apparatus.is_held() { return }
      @holder = event.id
      game.press(point_of(event))
    }
    on.pointermove={if @holder == event.id { game.drag(point_of(event)) }}
    on.pointerup={if @holder == event.id { game.release(point_of(event)) }}
    on.pointercancel={if @holder == event.id { game.cancel() }}
  ></canvas>
}

fn point_of(event: PointerEvent) -> Point { camera.point_under(event.x, event.y, event.width) }

fn animate(canvas: HTMLCanvasElement) {
  pen = canvas.get_context("2d") else return
  loop {
    _ = await Window.next_frame()
    fit(canvas, pen)
    paint(pen)
  }
}

// Gives the canvas a pixel for each of the screen's, and has the pen work in the picture's units.
fn fit(canvas: HTMLCanvasElement, pen: Pen) {
  width = (F64(canvas.client_width) * window.device_pixel_ratio).round().to_int_clamped(1, 2400)
  scale = F64(width) / camera.width
  height = (camera.height * scale).round().to_int_clamped(1, 2400)
  if canvas.width != width or canvas.height != height {
    canvas.width = width
    canvas.height = height
  }

  pen.set_transform(scale, 0, 0, scale, -camera.left * scale, -camera.top * scale)
  pen.line_cap = :round
  pen.line_join = :round
}

fn paint(pen: Pen) {
  pen.clear_rect(camera.left, camera.top, camera.width, camera.height)
  tabletop.paint_dish(pen)
  copper.paint_wire(pen, game.laid)
  tabletop.paint_battery(pen, game.apparatus.current)
  copper.paint_loose_end(pen, game.laid)
}
