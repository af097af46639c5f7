// The rules, for the player.
import icons { Icon }
import widgets/dialog
import widgets/shortcuts
import ./keys
import ./liquid { calm_limit }
import ./units { milliteslas }

pub view Help() {
  var is_open = false

  <button class="ghost" on.click={@is_open = true}>
    <Icon name={icons.book_open}/>"How to play"
  </button>
  if @is_open {
    <dialog.Dialog class="help" aria-label="The rules" on.close={@is_open = false}>
      <h2 tabindex="-1" autofocus>"Lift every bead. Tip no boats."</h2>
      <div class="columns">
        <Rules/>
        <shortcuts.Sheet commands={keys.commands}/>
      </div>
      <button class="primary" on.click={@is_open = false}>"Back to the dish"</button>
    </dialog.Dialog>
  }
}

view Rules() {
  <div class="stack">
    <p>
      <b>"Lay one wire"</b>
      " from the left terminal to the right, by dragging or by clicking from point to point. Then switch on."
    </p>
    <p>
      <b>"Loops concentrate the field."</b>
      " One strand makes about 10 milliteslas (mT), and each turn of a coil adds more. A bead lifts when its reading passes the threshold."
    </p>
    <p>
      <b>"Opposed strands cancel."</b>
      " The liquid bristles above {milliteslas(calm_limit)} mT, and any spike inside a boat's ring tips it."
    </p>
    <p>
      <b>"Pull a finished wire"</b>
      " to reshape it, even while it's live. Reversing the current turns the field round, but the spikes stay just as they were."
    </p>
  </div>
}
