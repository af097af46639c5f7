// Keeps the progress in the browser's storage.
import json
import storage
import ./progress { Progress }

const progress_key = "progress"

// `ours` is what the storage should hold, and `stored` is what it was last seen to. Its `text`
// saves decoding it again at every change.
data Backlog { ours: Progress, stored: Progress, text: Text? }

// A slot whose save has failed no longer hears other tabs, and won't `change` what they've saved.
// So until a save succeeds, this reads their saves itself, and sets the whole value.
pub helper keeper(on.outside_change) {
  live slot = storage.slot(progress_key, Progress(), on.outside_change: on.outside_change())
  live other_tabs = storage.watch(progress_key, on.outside_change: update_backlog())
  var backlog: Backlog? = none

  pub live value = @backlog?.ours else @slot.value
  pub live is_unreadable = @slot.is_unreadable

  pub fn read_again() {
    if @backlog is none { @slot.read_again() } else { update_backlog() }
  }

  pub fn change(make_change: pure fn(edit Progress)) {
    read_again()
    (stored, text) = (@backlog?.stored else @slot.value, @backlog?.text)
    if @backlog is some(behind) {
      var ours = copy behind.ours
      make_change(edit ours)
      @slot.set(ours)
    } else {
      @slot.change(make_change)
    }

    @backlog = if @slot.has_failed { Backlog { ours: @slot.value, stored, text } } else { none }
  }

  // This saves nothing, since the tab that has just saved may be about to again.
  fn update_backlog() {
    behind = @backlog else return
    text = Storage.get(:local, progress_key) else return
    if behind.text == text { return }
    stored = json.try_decode<Progress>(text) else return
    var ours = behind.ours
    if stored != behind.stored { ours.take_on(behind.stored, stored) }
    @backlog = Backlog { ours, stored, text }
    on.outside_change()
  }
}
