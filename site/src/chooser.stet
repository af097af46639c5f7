// The row of levels, and the way on from one to the next.
import icons { Icon }
import ./board { workshop_name }
import ./coach
import ./game
import ./levels { Level, puzzles }
import ./sharing { Share }

pub view Chooser() {
  <nav aria-label="Dishes">
    <button
      class="plain"
      aria-label={Level.open_dish.title}
      data-tip={Level.open_dish.title}
      aria-current={game.board.is_open_dish()}
      on.click={game.open(Level.open_dish.name)}
    >
      <Icon name={icons.infinity}/>
    </button>
    for level in puzzles {
      standing = game.kept.standing(:built_in(level))
      <button
        class="plain {standing.name}"
        aria-label="{Int(level)}. {level.title}, {standing.label}"
        data-tip={level.title}
        aria-current={game.board == :built_in(level)}
        on.click={game.open(level.name)}
      >
        "{Int(level)}"
      </button>
    }
    <button
      class="plain"
      aria-label="The Workshop"
      data-tip="The Workshop"
      aria-current={game.draft is not none}
      on.click={game.open(workshop_name)}
    >
      <Icon name={icons.hammer}/>
    </button>
  </nav>
}

pub view Coach() {
  <div class="coach" class.won={game.shown.is_won()}>
    <p role="status">{coach.message(game.shown, game.has_false_start, game.draft is not none)}</p>
    if game.shown.is_won() {
      if game.draft is none { <Onward/> } else { <Share/> }
    }
  </div>
}

pub view Invitation() {
  <div class="invitation">
    <h3>"Now aim them"</h3>
    <p>
      "Lay one looping wire so that spikes rise under every gold bead, and nowhere near the paper boats."
    </p>
    <Onward/>
  </div>
}

view Onward() {
  live after = if game.board is :built_in(level) { level } else { Level.open_dish }

  if game.kept.next_unsolved(@after) is some(next) {
    <button class="primary" on.click={game.open(next.name)}>
      "Play {next.title}"<Icon name={icons.arrow_right}/>
    </button>
  } else {
    stars = puzzles.count(level => game.kept.standing(:built_in(level)) == :starred)
    <p>"You've solved all {puzzles.size} puzzles, and earned {stars.with_noun("star")}."</p>
  }
}
