// The spool's gauge, and the buttons that work the apparatus.
import icons { Icon }
import ./game
import ./units { centimeters }

pub view Spool() {
  live used = game.laid.length

  <div class="spool">
    <p><span>"Wire used"</span><b>"{centimeters(@used)} of {game.board.spool_cm()} cm"</b></p>
    <div class="bar">
      <div class="fill" style.width="{100.0 * F64(@used) / F64(game.laid.allowance)}%"></div>
      if game.board.star_cm() is some(star_cm) {
        <div class="notch" style.left="{100.0 * F64(star_cm) / F64(game.board.spool_cm())}%"></div>
      }
    </div>
    if game.board.star_cm() is some(star_cm) {
      <p class="records">
        <small>"★ for {star_cm} cm or less"</small>
        if game.kept.best(game.board) is some(best) {
          <small>"Best: {centimeters(best)} cm"</small>
        }
      </p>
    }
    if game.has_best_wire {
      <button class="ghost small" on.click={game.lay_best_wire()}>
        <Icon name={icons.trophy}/>"Best wire"
      </button>
    }
  </div>
}

// This is one button throughout, so that it keeps the focus as its job changes.
pub view Switch() {
  live is_connected = game.laid.is_connected()
  var was_on_when_pressed = false

  // A press that leaves a text box switches off by its edit, and its click mustn't switch on again.
  fn click(event: PointerEvent) {
    is_done = @was_on_when_pressed and event.click_count > 0 and not game.is_on
    @was_on_when_pressed = false
    if not is_done { game.connect_or_switch() }
  }

  <button
    class="switch"
    class.on={game.is_on}
    disabled={game.laid.pieces.is_empty()}
    on.pointerdown={@was_on_when_pressed = game.is_on}
    on.click={click(event)}
  >
    <Icon name={if @is_connected { icons.power } else { icons.plug }}/>
    if game.is_on { "Switch off" } else if @is_connected { "Switch on" } else { "Connect the wire" }
  </button>
}

pub view Tools() {
  live is_bare = game.laid.pieces.is_empty()

  <div class="tools">
    <button class="ghost" disabled={not game.can_undo} on.click={game.undo()}>
      <Icon name={icons.undo_2}/>"Undo"
    </button>
    <button class="ghost" disabled={not game.can_redo} on.click={game.redo()}>
      <Icon name={icons.redo_2}/>"Redo"
    </button>
    <button class="ghost" disabled={@is_bare} on.click={game.reel_in()}>
      <Icon name={icons.rewind}/>"Reel in"
    </button>
    <button class="ghost" disabled={@is_bare} on.click={game.clear()}>
      <Icon name={icons.eraser}/>"Clear"
    </button>
    <button class="ghost" on.click={game.reverse_current()}>
      <Icon name={icons.arrow_left_right}/>"Reverse"
    </button>
    if game.draft is none {
      <button class="ghost" aria-pressed={game.shows_hint} on.click={game.toggle_hint()}>
        <Icon name={icons.lightbulb}/>"Hint"
      </button>
    }
  </div>
}
