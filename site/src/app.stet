// A puzzle in which a wire under a dish of magnetic liquid raises spikes.
import router
import site
import widgets/dialog
import widgets/toasts
import widgets/tooltips

import ./chooser { Chooser, Coach, Invitation }
import ./collection { Collection }
import ./controls { Spool, Switch, Tools }
import ./editor { CopyToWorkshop, LeftBehind, Settings, Toolbox }
import ./game
import ./help { Help }
import ./keys
import ./play { Play }
import ./progress { Progress }
import ./readings { Gauges, Tags }
import ./refusals
import ./sharing { LinkDialog }
import ./sparks { Sparks }
import ./stage { Stage }
import ./text_boxes

// Summing the field at every site is the heavy work of a drag, so it runs as Wasm.
const config = site.Config { wasm: ["site/src/liquid"] }

// No handler can record a win that hasn't been judged.
claim never uses Progress.record except [Play.save_to]

// Nor can one save a change in a way of its own.
claim never uses Play.save_to except [game.act]

// This only runs as the page opens. One that's already open keeps its progress, and saves it again.
task tell_of_unread_save {
  if not game.is_save_unreadable { return }
  notice = "Your saved progress couldn't be read, so the game has started afresh."
  toasts.show(notice, kind: :warning, duration: 0s)
}

task hear_links {
  restart on router.fragment()

  await text_boxes.leave()
  sharing.follow_link()
}

fn listen() {
  refusals.listen()
  text_boxes.listen()
}

view Page() {
  <div class="page light" on.mount={listen()} on.keydown={keys.press(event)}>
    <header>
      <h1>"Raise the Black Spikes"</h1>
      <Chooser/>
      <Collection/>
      <Help/>
    </header>
    <main>
      <hgroup>
        <h2>{game.board.title()}</h2>
        <p>{game.board.advice()}</p>
      </hgroup>
      <div class="stage">
        <Stage/>
        if game.is_on { <Sparks/> }
        <Tags/>
      </div>
      <div class="panel">
        if game.draft is some(draft) { <Toolbox draft={draft}/> }
        <Switch/>
        <Tools/>
        <Gauges/>
        <Spool/>
        <Coach/>
        if game.board.is_open_dish() { <Invitation/> }
        if game.board.copy_for_workshop() is not none { <CopyToWorkshop/> }
        if game.draft is some(draft) { <Settings draft={draft}/> } else { <LeftBehind/> }
      </div>
    </main>
    <LinkDialog/>
    <dialog.ConfirmDialog/>
    <toasts.ToastList/>
    <tooltips.Tooltips/>
  </div>
}
