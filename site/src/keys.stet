// The keyboard, with which the whole game can be played.
import widgets/shortcuts { Command }
import ./game { Arranging }

const arrow_step = 50.0
const swing_step = 10.0

pub type Action =
  | lay(right: F64, down: F64)
  | swing(right: F64, down: F64)
  | reel_in
  | switch
  | reverse
  | undo
  | redo
  | hint
  | best_wire
  | arrange(Arranging)

const arrows: List<Command<Action>> = [
  Command { id: :lay(0.0, -arrow_step), label: "Lay wire up", keys: "up" },
  Command { id: :lay(0.0, arrow_step), label: "Lay wire down", keys: "down" },
  Command { id: :lay(-arrow_step, 0.0), label: "Lay wire left", keys: "left" },
  Command { id: :lay(arrow_step, 0.0), label: "Lay wire right", keys: "right" },
  Command { id: :swing(0.0, -swing_step), label: "Swing the tip up", keys: "shift+up" },
  Command { id: :swing(0.0, swing_step), label: "Swing the tip down", keys: "shift+down" },
  Command { id: :swing(-swing_step, 0.0), label: "Swing the tip left", keys: "shift+left" },
  Command { id: :swing(swing_step, 0.0), label: "Swing the tip right", keys: "shift+right" },
]

const others: List<Command<Action>> = [
  Command { id: :reel_in, label: "Reel in 2 cm", keys: "backspace" },
  Command { id: :switch, label: "Connect, or switch on or off", keys: "s" },
  Command { id: :reverse, label: "Reverse the current", keys: "r" },
  Command { id: :hint, label: "Show a route to trace", keys: "h" },
  Command { id: :best_wire, label: "Lay your best wire again", keys: "b" },
  Command { id: :undo, label: "Undo", keys: "mod+z" },
  Command { id: :redo, label: "Redo", keys: "mod+shift+z" },
]

const tools: List<Command<Action>> = [
  Command { id: :arrange(:tool(none)), label: "Work on the wire", keys: "w" },
  Command { id: :arrange(:tool(:bead)), label: "Work on gold beads", keys: "g" },
  Command { id: :arrange(:tool(:boat)), label: "Work on paper boats", keys: "p" },
]

const arranging: List<Command<Action>> = [
  Command { id: :arrange(:add), label: "Add a bead or boat", keys: "a" },
  Command { id: :arrange(:choose_next), label: "Choose the next one", keys: "n" },
  Command { id: :arrange(:remove), label: "Remove it", keys: "backspace" },
  Command { id: :arrange(:move(0.0, -arrow_step)), label: "Move it up", keys: "up" },
  Command { id: :arrange(:move(0.0, arrow_step)), label: "Move it down", keys: "down" },
  Command { id: :arrange(:move(-arrow_step, 0.0)), label: "Move it left", keys: "left" },
  Command { id: :arrange(:move(arrow_step, 0.0)), label: "Move it right", keys: "right" },
  Command { id: :arrange(:move(0.0, -swing_step)), label: "Nudge it up", keys: "shift+up" },
  Command { id: :arrange(:move(0.0, swing_step)), label: "Nudge it down", keys: "shift+down" },
  Command { id: :arrange(:move(-swing_step, 0.0)), label: "Nudge it left", keys: "shift+left" },
  Command { id: :arrange(:move(swing_step, 0.0)), label: "Nudge it right", keys: "shift+right" },
]

const delete: List<Command<Action>> = [
  Command { id: :arrange(:remove), label: "Remove it", keys: "delete" },
]

pub const commands = arrows + others
pub const workshop_commands = tools + arranging

// Of two commands that have the same keys, the earlier gets them.
fn available() -> List<Command<Action>> {
  if game.placing is not none { return workshop_commands + delete + others }

  // Once the wire is finished, the arrows go back to scrolling the page.
  for_wire = if game.laid.is_connected() { others } else { commands }
  if game.draft is none { for_wire } else { tools + for_wire }
}

var listener = shortcuts.Listener()

pub fn press(key: KeyEvent) {
  if key.in_text_field { return }
  chosen = @listener.press(key, available()) else return
  match chosen {
    :lay(right, down) => game.lay_by(right, down)
    :swing(right, down) => game.swing_by(right, down)
    :reel_in => game.reel_in()
    :undo => game.undo()
    :redo => game.redo()
    :switch | :reverse | :hint | :best_wire | :arrange(:add) if key.repeat => return
    :switch => game.connect_or_switch()
    :reverse => game.reverse_current()
    :hint => game.toggle_hint()
    :best_wire => if game.has_best_wire { game.lay_best_wire() }
    :arrange(step) => game.arrange(step)
  }
}
