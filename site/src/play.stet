// A board, together with the bench that it's being played on.
import ./bench { Bench }
import ./board { Board, workshop_name }
import ./challenge { Challenge }
import ./coarse
import ./design { Design }
import ./dish { centimeter, grains_at_least, grains_at_most, grains_per_unit }
import ./progress { Progress }
import ./puzzle
import ./wire { Wire }
import ./work { Work }

pub type Play { pub readonly board: Board, pub readonly bench: Bench }
  // Whatever the player does, the wire comes from this board's spool.
  claim @bench.wire.allowance == @board.spool_cm() * centimeter
  // Only the Workshop can be edited, and it's judged as its edits have left it.
  claim @bench.draft == @board.draft_being_edited()

// The open dish has no verdict to spoil, so it starts out switched on.
pub fn Play.new(kept: Progress, board: Board) -> Play {
  claim result.board == board
  claim if result.bench.is_on { board.is_open_dish() }
  claim every wire: Wire {
    if kept.has_saved(board, wire) { result.bench.wire == wire }
  }

  var fresh = Bench(kept.wire_for(board), draft: board.draft_being_edited())
  if board.is_open_dish() { fresh.flip_switch() }
  Play { board, bench: fresh }
}

pub fn Play.change_bench(edit self, change: fn(edit Bench)) {
  claim @board == old @board or (@board is :workshop(_) and old @board is :workshop(_))

  change(edit @bench)
  if @bench.draft is some(draft) { @board = :workshop(draft) }
}

// Takes on whatever another tab has saved for this board, or the next save would erase it. A shared
// puzzle that has been removed gives way to the open dish.
pub fn Play.catch_up(edit self, kept: Progress) {
  claim match old @board {
    :built_in(_) => @board == old @board
    :workshop(_) => @board == :workshop(kept.draft())
    :shared(sent) => @board == kept.board_named(sent.name())
  }

  claim every wire: Wire {
    if kept.has_saved(@board, wire) { @bench.settled_wire() == wire }
  }

  if @board is :shared(sent) {
    latest = kept.board_named(sent.name())
    if latest != @board {
      self = Play(kept, latest)
      return
    }
  }

  if @board is :workshop(_) { @board = :workshop(kept.draft()) }
  @bench.adopt(kept.wire_for(@board), @board.draft_being_edited())
}

pub fn Play.lay_best_wire(edit self, kept: Progress) {
  claim @board == old @board
  claim every wire: Wire {
    if kept.has_best_wire(@board, wire) { @bench.wire == wire and not @bench.is_on }
  }

  if kept.best_wire(@board) is some(best) { @bench.restore(best, @board.draft_being_edited()) }
}

// What the player would lose if this puzzle were copied to the Workshop.
fn Play.work_at_stake(self, kept: Progress) -> Work? {
  claim every draft: Design {
    every wire: Wire {
      if kept.has_draft(draft) and kept.has_saved(:workshop(draft), wire) {
        is_untouched = draft == Design() and wire.pieces.is_empty()
        would_change =
          @board.copy_for_workshop() is some(copied) and (copied != draft or @bench.wire != wire)
        if would_change and not is_untouched {
          result == Work { points: wire.points(), draft }
        } else {
          result is none
        }
      }
    }
  }

  copied = Work { points: @bench.wire.points(), draft: try @board.copy_for_workshop() }

  // A saved wire that can't be laid is nothing to lose.
  saved = Work { points: kept.wire_for(:workshop(kept.draft())).points(), draft: kept.draft() }
  if saved == Work.at_start(workshop_name) or saved == copied { none } else { saved }
}

// Goes to the Workshop, and replaces its draft with this puzzle and this wire, as one step. If that
// would lose any work but what the player has `agreed` to, it fails with that work.
pub fn Play.copy_to_workshop(edit self, kept: Progress, agreed: Work? = none) {
  claim fails == ((old self).work_at_stake(kept) is some(work) and agreed != work)
  claim if fails { identical(self, old self) }

  claim @board.puzzle() == (old @board).puzzle() and @bench.wire == old @bench.wire
  claim if succeeds and (old @board).copy_for_workshop() is some(draft) {
    @board == :workshop(draft) and not @bench.is_on
  }

  if @work_at_stake(kept) is some(work) and agreed != work { fail work }
  draft = @board.copy_for_workshop() else return
  var workshop = Play(kept, :workshop(kept.draft())).bench
  workshop.restore(@bench.wire, draft)
  self = Play { board: :workshop(draft), bench: workshop }
}

pub fn Play.is_won(self) -> Bool {
  claim result == (@bench.is_on and @board.puzzle().is_won_by(@bench.wire, @bench.current))

  @bench.is_on and @board.puzzle().judge(@bench.wire, @bench.current).is_win()
}

// What there is to share, which is the draft while its wire is live and wins, with that wire's star
// and a hint that follows it.
pub fn Play.to_share(self) -> Challenge? {
  claim (result is not none)
    == (@board is :workshop(_)
      and @bench.is_on
      and @board.puzzle().is_won_by(@bench.wire, @bench.current))
  claim if result is some(made) {
    @board == :workshop(made.design) and made.has_star_for(@bench.wire)
  }

  claim if result is some(made) {
    made.hint == @bench.wire or coarse.follows(made.hint, @bench.wire)
  }

  proof puzzle.reversal_keeps_outcome(@board.puzzle(), @bench.wire)
  if not @bench.is_on { return none }
  draft = try @bench.draft
  prove draft.puzzle() == @board.puzzle()
  prove challenge.solves(@bench.wire, draft) == @board.puzzle().is_won_by(@bench.wire, :forward)
  (try Challenge.of(draft, @bench.wire)).coarsened()
}

// Saves the wire, along with any win that it makes.
pub fn Play.save_to(self, edit kept: Progress) {
  // Outside the Workshop, a win counts exactly when the current is on, and the wire wins this
  // board's own puzzle.
  spec counts = @board is not :workshop(_)
    and @bench.is_on
    and @board.puzzle().is_won_by(@bench.wire, @bench.current)
  claim if not counts { identical(kept.bests, old kept.bests) }
  claim if counts {
    kept.best(@board) == min(@bench.wire.length, (old kept).best(@board) else @bench.wire.length)
  }

  claim kept.keeps_all_but(@board.name(), old kept)

  // A win is kept as the best wire if it sets the best length, or equals one that has no wire.
  spec lacks_wire = not (old kept).best_wires.has(@board.name())
  spec is_best = match (old kept).best(@board) {
    none => true
    some(best) => @bench.wire.length < best or (@bench.wire.length == best and lacks_wire)
  }

  claim if counts and is_best { kept.has_best_wire(@board, @bench.wire) }

  claim kept.level == @board.name() and kept.has_saved(@board, @bench.wire)
  claim if @board is :workshop(draft) { kept.has_draft(draft) }

  proof puzzle.reversal_keeps_outcome(@board.puzzle(), @bench.wire)
  kept.record(@board, @bench.wire, @board is not :workshop(_) and @is_won())
}

// Nobody has more wire under the dish than the board says that its spool holds.
pub proof fn no_wire_outruns_its_spool(play: Play) {
  claim play.bench.wire.pieces.sum(piece => grains_at_most(piece.from, piece.to))
    <= play.board.spool_cm() * centimeter * grains_per_unit
}

// A wire is charged its true length, never less and at most 0.2 mm more, however many pieces it
// has.
pub proof fn a_wire_is_charged_its_true_length(play: Play) {
  spec pieces = play.bench.wire.pieces
  spec charge = play.bench.wire.length * grains_per_unit
  claim charge >= pieces.sum(piece => grains_at_most(piece.from, piece.to))
  claim charge <= pieces.sum(piece => grains_at_least(piece.from, piece.to)) + 2 * grains_per_unit

  // Each piece's rounding is a grain at most, and a spool makes fewer pieces than a unit has
  // grains.
  prove every piece in pieces { grains_at_most(piece.from, piece.to) >= grains_per_unit }
  prove pieces.size <= grains_per_unit
  prove pieces.sum(piece => grains_at_most(piece.from, piece.to))
    <= pieces.sum(piece => grains_at_least(piece.from, piece.to)) + pieces.size
}

// Whoever wrote the link, a player who lays its hint and switches on wins, within the star.
pub proof fn a_shared_hint_wins_its_star(play: Play) {
  require play.board is :shared(_) and play.board.hint() == play.bench.wire and play.bench.is_on
  claim play.is_won()
  claim play.board.star_cm() is some(star) and play.bench.wire.length <= star * centimeter

  puzzle.reversal_keeps_outcome(play.board.puzzle(), play.bench.wire)
}

// And that hint is a whole wire from the very spool that the player has.
pub proof fn a_shared_hint_fits_the_spool(play: Play) {
  require play.board is :shared(_)
  claim play.board.hint() is some(hint)
    and hint.is_connected()
    and hint.allowance == play.bench.wire.allowance
}
