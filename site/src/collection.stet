// The puzzles that links have brought.
import icons { Icon }
import widgets/dialog
import ./challenge { Challenge }
import ./game
import ./sharing
import ./units { centimeters }

pub view Collection() {
  var is_open = false

  <button class="ghost" aria-label="Shared puzzles" on.click={@is_open = true}>
    <Icon name={icons.gift}/><span>"Shared"<span class="rest">" puzzles"</span></span>
  </button>
  if @is_open {
    <dialog.Dialog class="sharing" aria-label="Your shared puzzles" on.close={@is_open = false}>
      <h2 tabindex="-1" autofocus>"Shared puzzles"</h2>
      <Rows on.play={@is_open = false}/>
      <footer>
        <button class="primary" on.click={@is_open = false}>"Back to the dish"</button>
      </footer>
    </dialog.Dialog>
  }
}

// Each puzzle is judged again as it's read, so this is only done while the list is open.
view Rows(on.play) {
  live puzzles = game.kept.collection()

  <div tabindex="-1" class="collection">
    if @puzzles.is_empty() {
      <p class="empty">
        "None yet. Open a friend's link and its puzzle is kept here, or make one for them in the Workshop."
      </p>
    } else {
      <ul class="list">
        for sent in @puzzles key sent.name() {
          <Row sent={sent} on.play={on.play()}/>
        }
      </ul>
    }
  </div>
}

view Row(sent: Challenge, on.play) {
  live title = sent.design.title
  live standing = game.kept.standing(:shared(sent))

  fn play() {
    game.open(sent.name())
    on.play()
  }

  <li>
    <span class="medal {@standing.name}" role="img" aria-label={@standing.label}>
      if @standing == :starred { "★" } else if @standing == :solved { <Icon name={icons.check}/> }
    </span>
    <div class="about">
      <b>{@title}</b>
      <small>
        if game.kept.best(:shared(sent)) is some(best) {
          "Best: {centimeters(best)} cm"
        } else {
          "Not solved"
        }
        " · ★ for {sent.star_cm()} cm or less"
      </small>
    </div>
    <div class="actions">
      <button aria-label="Play {@title}" on.click={play()}><Icon name={icons.play}/>"Play"</button>
      <button class="ghost" aria-label="Link to {@title}" on.click={sharing.show_link(sent)}>
        <Icon name={icons.link}/>"Link"
      </button>
      <button class="ghost" aria-label="Remove {@title}" on.click={await ask_to_remove(sent)}>
        <Icon name={icons.trash_2}/>"Remove"
      </button>
    </div>
  </li>
}

fn ask_to_remove(sent: Challenge) {
  detail = "Your wire, best and star for it go too. Its link will still open it afresh."
  if await dialog.confirm(
    "Remove “{sent.design.title}”?",
    detail: detail,
    accept: "Remove it",
    is_destructive: true,
  ) {
    game.remove_shared(sent)
  }
}
