// A level, together with the bench that it's being played on.
import ./bench { Bench }
import ./dish { centimeter, grains_at_least, grains_at_most, grains_per_unit }
import ./levels { Level }
import ./progress { Progress }
import ./puzzle
import ./wire { Wire }

pub type Play { pub readonly level: Level, pub readonly bench: Bench }
  // Whatever the player does, the wire comes from this level's spool.
  claim @bench.wire.allowance == @level.spool_cm * centimeter

// The open dish has no verdict to spoil, so it starts out switched on.
pub fn Play.new(kept: Progress, level: Level) -> Play {
  claim result.level == level
  claim if result.bench.is_on { level == :open_dish }
  claim every wire: Wire {
    if kept.has_saved(level, wire) { result.bench.wire == wire }
  }

  var fresh = Bench(kept.wire_for(level))
  if level == :open_dish { fresh.flip_switch() }
  Play { level, bench: fresh }
}

pub fn Play.work(edit self, change: fn(edit Bench)) {
  claim @level == old @level

  change(edit @bench)
}

// Takes on whatever wire another tab has saved for this level, or the next save would erase it.
pub fn Play.catch_up(edit self, kept: Progress) {
  claim @level == old @level
  claim every wire: Wire {
    if kept.has_saved(@level, wire) { @bench.settled_wire() == wire }
  }

  @bench.adopt(kept.wire_for(@level), none)
}

pub fn Play.lay_best_wire(edit self, kept: Progress) {
  claim @level == old @level
  claim every wire: Wire {
    if kept.has_best_wire(@level, wire) { @bench.wire == wire and not @bench.is_on }
  }

  if kept.best_wire(@level) is some(best) { @bench.restore(best, none) }
}

pub fn Play.is_won(self) -> Bool {
  claim result == (@bench.is_on and @level.puzzle().is_won_by(@bench.wire, @bench.current))

  @bench.is_on and @level.puzzle().judge(@bench.wire, @bench.current).is_win()
}

// Saves the wire, along with any win that it makes.
pub fn Play.save_to(self, edit kept: Progress) {
  // A win counts exactly when the current is on, and the wire wins this level's own puzzle.
  spec counts = @bench.is_on and @level.puzzle().is_won_by(@bench.wire, @bench.current)
  claim if not counts { identical(kept.bests, old kept.bests) }
  claim if counts {
    kept.best(@level) == min(@bench.wire.length, (old kept).best(@level) else @bench.wire.length)
  }

  claim every other: Level {
    other == @level or kept.best(other) == (old kept).best(other)
  }

  // A win is kept as the best wire if it sets the best length, or equals one that has no wire.
  spec lacks_wire = not (old kept).best_wires.has(@level.name)
  spec is_best = match (old kept).best(@level) {
    none => true
    some(best) => @bench.wire.length < best or (@bench.wire.length == best and lacks_wire)
  }

  claim if counts and is_best { kept.has_best_wire(@level, @bench.wire) }

  claim kept.level == @level and kept.has_saved(@level, @bench.wire)

  proof puzzle.reversal_keeps_outcome(@level.puzzle(), @bench.wire)
  kept.record(@level, @bench.wire, @is_won())
}

// Nobody has more wire under the dish than the level says that its spool holds.
pub proof fn no_wire_outruns_its_spool(play: Play) {
  claim play.bench.wire.pieces.sum(piece => grains_at_most(piece.from, piece.to))
    <= play.level.spool_cm * centimeter * grains_per_unit
}

// A wire is charged its true length, never less and at most 0.2 mm more, however many pieces it
// has.
pub proof fn a_wire_is_charged_its_true_length(play: Play) {
  spec pieces = play.bench.wire.pieces
  spec charge = play.bench.wire.length * grains_per_unit
  claim charge >= pieces.sum(piece => grains_at_most(piece.from, piece.to))
  claim charge <= pieces.sum(piece => grains_at_least(piece.from, piece.to)) + 2 * grains_per_unit

  // Each piece's rounding is a grain at most, and a spool makes fewer pieces than a unit has
  // grains.
  prove every piece in pieces { grains_at_most(piece.from, piece.to) >= grains_per_unit }
  prove pieces.size <= grains_per_unit
  prove pieces.sum(piece => grains_at_most(piece.from, piece.to))
    <= pieces.sum(piece => grains_at_least(piece.from, piece.to)) + pieces.size
}
