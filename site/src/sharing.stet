// Links, as they come in and go out.
import router
import widgets/toasts
import ./challenge { Challenge }
import ./game

// The link leaves the address, so that a reload opens what was last played.
pub fn follow_link() {
  code = router.fragment()
  if code.is_empty() { return }
  router.replace("/")
  if Challenge.from_code(code) is some(sent) {
    game.open_shared(sent)
  } else {
    notice =
      "That link couldn't be opened. It's cut short or damaged, or its puzzle breaks the rules."
    toasts.show(notice, kind: :warning, duration: 0s)
  }
}
