// Why the Workshop refused an edit, and how long that reason stays.
//
// A reason goes at the next change, and at a change of tool or board, for which game.stet calls
// `forget`. But a text box's edit is made by the press that leaves the box, and that press may go
// on to make a change of its own. So a text box's reason outlasts the rest of that press.
import browser
import ./design { Edit, Fault }
import ./game

var of_last_floater: Fault? = none
pub var of_text_box: Fault? = none
var is_from_this_press = false

// While a bead or boat is in the hand, what shows is why it couldn't be put down where it is.
pub live of_hand = if game.carried is some(carry) {
  game.draft?.fault_of(carry.change())
} else {
  none
}

pub live of_floater = if game.carried is none { @of_last_floater } else { @of_hand }

// `refused` is none if the edit was taken.
pub fn answer(change: Edit, refused: Fault?) {
  match change {
    :add(_, _) | :move(_, _) | :remove(_) => @of_last_floater = refused
    :title(_) | :threshold(_) | :spool_cm(_) => answer_text_box(refused)
  }
}

pub fn answer_text_box(refused: Fault?) {
  @of_last_floater = none
  @of_text_box = refused
  @is_from_this_press = refused is not none
}

pub fn forget() {
  @of_last_floater = none
  if not @is_from_this_press { @of_text_box = none }
}

// A press lasts from a key or a pointer going down until the next one does. These hear each event
// before any handler does.
pub fn listen() {
  window.on_keydown(_ => begin_press(), capture: true)

  // A mouse on the dish leaves a text box just before its press is heard, within the same event.
  window.on_change(_ => wait_out_event(), capture: true)
  window.on_pointerdown(_ => if not wait_out_event.running { begin_press() }, capture: true)
}

// A key or a second finger in the middle of a drag is part of that drag.
fn begin_press() {
  if not game.is_held { @is_from_this_press = false }
}

action wait_out_event() {
  restart if running

  await sleep(0s)
}
