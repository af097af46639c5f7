// The Workshop's own controls.
import ./design { Design }
import ./game
import ./units { milliteslas }

// The fields hold text, so that whatever is typed gets the same plain reason if it's refused.
pub view Settings(draft: Design) {
  <div class="settings">
    <label class="whole">
      "Title"<input autocomplete="off" value={draft.title} on.change={game.amend(:title(value.trim()))}/>
    </label>
    <label>
      "Threshold (mT)"
      <input inputmode="decimal" autocomplete="off" value={milliteslas(draft.threshold)} on.change={set_threshold(value)}/>
    </label>
    <label>
      "Spool (cm)"
      <input inputmode="numeric" autocomplete="off" value="{draft.spool_cm}" on.change={set_spool(value)}/>
    </label>
    if game.refusal is some(fault) { <p class="refusal whole" role="alert">{fault.reason()}</p> }
  </div>
}

fn set_threshold(typed: Str) {
  tenths = units.read_tenths(typed) else return game.refuse(:threshold)
  game.amend(:threshold(tenths))
}

fn set_spool(typed: Str) {
  cm = typed.trim().to_int() else return game.refuse(:spool)
  game.amend(:spool_cm(cm))
}
