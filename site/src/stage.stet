// The canvas, with its frame loop and its pointer.
import browser
import ./camera
import ./dish { Point }
import ./game
import ./motion { Motion }
import ./paint/picture
import ./paint/shapes { Pen }
import ./paint/spikes { Stamps }
import ./scene { Scene }

pub view Stage() {
  // Only one pointer works the wire at a time, so a second finger can't drag it astray.
  var holder: Int? = none

  fn is_holding(pointer: PointerEvent) -> Bool { game.is_held and @holder == pointer.id }

  <canvas
    role="img"
    aria-label="A dish of magnetic liquid"
    class.arranging={game.placing is not none}
    on.mount={await animate(element)}
    on.pointerdown={
      if event.button != 0 or game.is_held { return }
      @holder = event.id
      game.press(point_of(event))
    }
    on.pointermove={if is_holding(event) { game.drag(point_of(event)) }}
    on.pointerup={if is_holding(event) { game.end_drag(let_go_at: point_of(event)) }}
    on.pointercancel={if is_holding(event) { game.end_drag() }}
  ></canvas>
}

fn point_of(event: PointerEvent) -> Point { camera.point_under(event.x, event.y, event.width) }

// The picture is only painted when it has changed, so a dish at rest costs next to nothing.
fn animate(canvas: HTMLCanvasElement) {
  pen = canvas.get_context("2d") else return
  var stamps = Stamps(spikes.density_for(fit(canvas, pen)))
  var moving = Motion {}
  var painted: (Scene, F64)? = none
  var last_frame = await Window.next_frame()
  loop {
    now = await Window.next_frame()

    // For someone who asks for less motion, each frame is long enough for everything to settle.
    is_still = Window.matches_media("(prefers-reduced-motion: reduce)")
    seconds = if is_still { 1.0 } else { (now - last_frame) / 1000.0 }
    last_frame = now

    scale = fit(canvas, pen)
    if spikes.density_for(scale) != stamps.density { stamps = Stamps(spikes.density_for(scale)) }
    has_moved = moving.advance(game.shown, seconds)
    if has_moved or painted != some((game.shown, scale)) {
      picture.paint(pen, stamps, game.shown, moving)
      painted = (game.shown, scale)
    }
  }
}

// Gives the canvas a pixel for each of the screen's, and has the pen work in the picture's units.
// Returns how many pixels there are to a unit.
fn fit(canvas: HTMLCanvasElement, pen: Pen) -> F64 {
  width = (F64(canvas.client_width) * window.device_pixel_ratio).round().to_int_clamped(1, 2400)
  scale = F64(width) / camera.width
  height = (camera.height * scale).round().to_int_clamped(1, 2400)
  if canvas.width != width or canvas.height != height {
    canvas.width = width
    canvas.height = height
  }

  pen.set_transform(scale, 0, 0, scale, -camera.left * scale, -camera.top * scale)
  pen.line_cap = :round
  pen.line_join = :round
  scale
}
