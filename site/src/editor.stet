// The Workshop's own controls.
import icons { Icon }
import widgets/dialog
import widgets/toasts
import ./design { Design, most_beads, most_boats }
import ./game
import ./refusals
import ./units { milliteslas }
import ./work { Work }

// A yes is for one puzzle and one draft. If another tab changes the draft meanwhile, this asks
// again.
fn replace_draft() {
  name = game.board.name()
  var agreed: Work? = none
  loop {
    game.copy_to_workshop(agreed) catch work {
      if not await ask_to_replace(game.kept.draft()) or game.board.name() != name { return }
      agreed = work
      continue
    }

    if game.can_undo {
      toasts.show("This is now your draft. Undo brings back the one before.")
    }

    return
  }
}

fn ask_to_replace(draft: Design) -> Bool {
  await dialog.confirm(
    "Replace your draft, “{draft.title}”?",
    detail: "Its wire goes too. Undo can bring them back, but only until you leave the Workshop or reload.",
    accept: "Replace it",
    is_destructive: true,
  )
}

pub view CopyToWorkshop() {
  <button class="ghost copy" on.click={await replace_draft()}>
    <Icon name={icons.hammer}/>"Copy to Workshop"
  </button>
}

pub view Toolbox(draft: Design) {
  <div class="toolbox">
    <div class="segmented picker" role="group" aria-label="What a press moves">
      <button aria-pressed={game.placing is none} on.click={game.arrange(:tool(none))}>
        <Icon name={icons.spline}/>"Wire"
      </button>
      <button
        aria-label="Beads"
        aria-pressed={game.placing == :bead}
        on.click={game.arrange(:tool(:bead))}
      >
        <Icon name={icons.circle_dot}/>"Beads"<small>"{draft.beads.size}/{most_beads}"</small>
      </button>
      <button
        aria-label="Boats"
        aria-pressed={game.placing == :boat}
        on.click={game.arrange(:tool(:boat))}
      >
        <Icon name={icons.sailboat}/>"Boats"<small>"{draft.boats.size}/{most_boats}"</small>
      </button>
    </div>
    if game.placing is some(kind) {
      <p class="purpose">"Press to place a {kind.name}. Drag a bead or boat to move it."</p>
      <div class="actions">
        <button class="ghost small" on.click={game.arrange(:add)}>
          <Icon name={icons.plus}/>"Add a {kind.name}"
        </button>
        <button
          class="ghost small"
          disabled={draft.spots().is_empty()}
          on.click={game.arrange(:choose_next)}
        >
          <Icon name={icons.crosshair}/>"Choose next"
        </button>
        <button class="ghost small" disabled={game.chosen is none} on.click={game.arrange(:remove)}>
          <Icon name={icons.trash_2}/>"Remove"
        </button>
      </div>
    } else {
      <p class="purpose">"A press lays or pulls the wire."</p>
    }
    if refusals.of_floater is some(fault) {
      <p class="refusal" role="alert">{fault.reason()}</p>
    }
  </div>
}

// The boxes hold text, so that whatever is typed gets the same plain reason if it's refused.
pub view Settings(draft: Design) {
  <div class="settings">
    <label>
      "Title"
      <input autocomplete="off" value={draft.title} on.change={game.amend(:title(value.trim()))}/>
    </label>
    <label>
      "Threshold (mT)"
      <input
        inputmode="decimal"
        autocomplete="off"
        value={milliteslas(draft.threshold)}
        on.change={set_threshold(value)}
      />
    </label>
    <label>
      "Spool (cm)"
      <input
        inputmode="numeric"
        autocomplete="off"
        value="{draft.spool_cm}"
        on.change={set_spool(value)}
      />
    </label>
    if refusals.of_text_box is some(fault) {
      <p class="refusal" role="alert">{fault.reason()}</p>
    }
  </div>
}

// The press that left a text box may have left the Workshop too.
pub view LeftBehind() {
  fault = refusals.of_text_box else return

  <div class="left-behind" role="alert">
    <p>"Your last edit in the Workshop wasn't made."</p>
    <p class="refusal">{fault.reason()}</p>
  </div>
}

fn set_threshold(typed: Str) {
  tenths = units.read_tenths(typed) else return refusals.answer_text_box(:threshold)
  game.amend(:threshold(tenths))
}

fn set_spool(typed: Str) {
  cm = typed.trim().to_int() else return refusals.answer_text_box(:spool)
  game.amend(:spool_cm(cm))
}
