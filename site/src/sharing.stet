// Links, as they come in and go out.
import browser
import icons { Icon }
import router
import widgets/dialog
import widgets/toasts
import ./challenge { Challenge }
import ./game

data Offer { title: Text, address: Text, is_copied: Bool = false }

var offer: Offer? = none

// The link leaves the address, so that a reload opens what was last played.
pub fn follow_link() {
  code = router.fragment()
  if code.is_empty() { return }
  router.replace("/")
  if Challenge.from_code(code) is some(sent) {
    @offer = none
    game.open_shared(sent)
  } else {
    notice =
      "That link couldn't be opened. It's cut short or damaged, or its puzzle breaks the rules."
    toasts.show(notice, kind: :warning, duration: 0s)
  }
}

pub action show_link(sent: Challenge) {
  restart if running

  address = "{window.origin}/#{sent.code()}"
  @offer = Offer { title: sent.design.title, address }
  is_copied = await Clipboard.write(address)
  if edit @offer is some(shown) { shown.is_copied = is_copied }
}

pub view Share() {
  <button class="primary" on.click={show_link(game.to_share() else return)}>
    <Icon name={icons.share_2}/>"Share"
  </button>
}

pub view LinkDialog() {
  shown = @offer else return

  <dialog.Dialog class="sharing" aria-label="The puzzle's link" on.close={@offer = none}>
    <h2>{shown.title}</h2>
    <p>"Send this link to a friend. It holds the whole puzzle, so nothing is stored online."</p>
    <input aria-label="Link" readonly autofocus value={shown.address} on.mount={element.select()}/>
    <footer>
      <p role="status">
        if shown.is_copied {
          <Icon name={icons.check}/>"Copied to your clipboard."
        } else {
          "Copy it from the box above."
        }
      </p>
      <button class="primary" on.click={@offer = none}>"Done"</button>
    </footer>
  </dialog.Dialog>
}
