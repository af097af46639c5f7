// The spool's gauge, and the buttons that work the apparatus.
import icons { Icon }
import ./game
import ./units { centimeters }

pub view Spool() {
  live used = game.laid.length()

  <div class="spool">
    <p><span>"Wire used"</span><b>"{centimeters(@used)} of {game.level.spool_cm} cm"</b></p>
    <div class="bar">
      <div class="fill" style.width="{100.0 * F64(@used) / F64(game.laid.allowance)}%"></div>
    </div>
  </div>
}

pub view Switch() {
  <button
    class="switch"
    disabled={game.laid.pieces.is_empty() or game.laid.is_connected()}
    on.click={game.connect()}
  >
    <Icon name={icons.plug}/>"Connect the wire"
  </button>
}

pub view Tools() {
  live is_bare = game.laid.pieces.is_empty()

  <div class="tools">
    <button class="ghost" disabled={not game.apparatus.can_undo()} on.click={game.undo()}>
      <Icon name={icons.undo_2}/>"Undo"
    </button>
    <button class="ghost" disabled={not game.apparatus.can_redo()} on.click={game.redo()}>
      <Icon name={icons.redo_2}/>"Redo"
    </button>
    <button class="ghost" disabled={@is_bare} on.click={game.reel_in()}>
      <Icon name={icons.rewind}/>"Reel in"
    </button>
    <button class="ghost" disabled={@is_bare} on.click={game.clear()}>
      <Icon name={icons.eraser}/>"Clear"
    </button>
  </div>
}
