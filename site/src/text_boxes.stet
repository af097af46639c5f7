// A field's edit is made as the field is left, so these tie that to the press that leaves it.
import browser
import ./game

// These hear each event before any handler does.
pub fn listen() {
  window.on_keydown(_ => game.begin_press(), capture: true)
  window.on_change(_ => finish_event(), capture: true)
  window.on_pointerdown(event => hear_pointer(event.target), capture: true)

  // An edit can move the buttons, so one that's pressed takes the focus only as it's clicked.
  window.on_mousedown(event => {
    if button_leaving_field(event.target) is not none { event.prevent_default() }
  }, capture: true)

  window.on_click(event => {
    button_leaving_field(event.target)?.focus(focus_visible: false, prevent_scroll: true)
  }, capture: true)
}

fn button_leaving_field(target: EventTarget?) -> HTMLButtonElement? {
  if focused() is none { none } else { target?.as<Element>()?.closest("button:enabled") }
}

fn hear_pointer(target: EventTarget?) {
  if not finish_event.running { game.begin_press() }

  // A finger that drags on the dish would leave the focus where it is.
  if target?.as<HTMLCanvasElement>() is not none { focused()?.blur() }
}

// A mouse on the dish leaves a field just before its press is heard, within the same event.
action finish_event() {
  restart if running

  await sleep(0s)
}

fn focused() -> HTMLInputElement? { document.active_element?.as<HTMLInputElement>() }

// Leaves any field that's being typed in, and waits until its edit has been made or refused.
pub fn leave() {
  field = focused() else return
  field.blur()
  await next_draw()
}
