// The rules, for the player.
import icons { Icon }
import widgets/dialog
import widgets/shortcuts
import ./design { most_beads, most_boats }
import ./keys
import ./liquid { calm_limit }
import ./units { milliteslas }

pub view Help() {
  var is_open = false

  <button class="ghost" on.click={@is_open = true}>
    <Icon name={icons.book_open}/>"How to play"
  </button>
  if @is_open {
    <dialog.Dialog class="help" aria-label="The rules" on.close={@is_open = false}>
      <h2 tabindex="-1" autofocus>"Lift every bead. Tip no boats."</h2>
      <div class="columns">
        <Rules/>
        <shortcuts.Sheet commands={keys.commands}/>
      </div>
      <h2>"Make a puzzle, and send it to a friend."</h2>
      <div class="columns">
        <Making/>
        <shortcuts.Sheet commands={keys.workshop_commands}/>
      </div>
      <button class="primary" on.click={@is_open = false}>"Back to the dish"</button>
    </dialog.Dialog>
  }
}

view Rules() {
  <div class="stack">
    <p>
      <b>"Lay one wire"</b>
      " from the left terminal to the right, by dragging or by clicking from point to point. Then switch on."
    </p>
    <p>
      <b>"Loops concentrate the field."</b>
      " One strand makes about 10 milliteslas (mT), and each turn of a coil adds more. A bead lifts when its reading passes the threshold."
    </p>
    <p>
      <b>"Opposed strands cancel."</b>
      " The liquid bristles above {milliteslas(calm_limit)} mT, and any spike inside a boat's ring tips it."
    </p>
    <p>
      <b>"Pull a finished wire"</b>
      " to reshape it, even while it's live. Reversing the current turns the field round, but the spikes stay just as they were."
    </p>
  </div>
}

view Making() {
  <div class="stack">
    <p>
      <b>"The Workshop"</b>
      " is the hammer at the end of the row. Choose Beads or Boats, then press on the dish to place one, drag one to move it, or pick one and Remove it. Choose Wire to lay wire as usual. “Copy to Workshop” starts you from any puzzle, and asks before it replaces your work. Undo takes back any edit."
    </p>
    <p>
      <b>"A puzzle has"</b>
      " up to {most_beads} beads and {most_boats} boats, within 9 cm of the middle and at least 1.4 cm apart. You set its title (up to 40 characters), its threshold (6.0 to 60.0 mT) and its spool (10 to 200 cm, and enough for your wire)."
    </p>
    <p>
      <b>"Solve it to share it."</b>
      " The link holds the whole puzzle, so nothing is stored online, and later edits don't change it. Your friend's hint follows your wire to within a millimeter, which keeps the link short. Your own wire's length, rounded up to a centimeter, earns their star."
    </p>
    <p>
      <b>"Shared puzzles"</b>
      " keeps each one that you've opened, with your best and star. Play it from there, get its link again, or remove it. Another link to the same puzzle keeps your progress, whatever its title. These don't count toward the ten."
    </p>
  </div>
}
