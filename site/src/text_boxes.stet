// A text box's edit is made as the box is left, so these see that it's left at the right moment.
import browser

// These hear each event before any handler does.
pub fn listen() {
  // A finger that drags on the dish would leave the focus where it is.
  window.on_pointerdown(event => {
    if event.target?.as<HTMLCanvasElement>() is not none { focused()?.blur() }
  }, capture: true)

  // An edit can move the buttons, so one that's pressed takes the focus only as it's clicked.
  window.on_mousedown(event => {
    if button_leaving_box(event.target) is not none { event.prevent_default() }
  }, capture: true)

  window.on_click(event => {
    button_leaving_box(event.target)?.focus(focus_visible: false, prevent_scroll: true)
  }, capture: true)
}

fn button_leaving_box(target: EventTarget?) -> HTMLButtonElement? {
  if focused() is none { none } else { target?.as<Element>()?.closest("button:enabled") }
}

fn focused() -> HTMLInputElement? { document.active_element?.as<HTMLInputElement>() }

// Leaves any box that's being typed in, and waits until its edit has been made or refused.
pub fn leave() {
  box = focused() else return
  box.blur()
  await next_draw()
}
