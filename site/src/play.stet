// A level, together with the bench that it's being played on.
import ./bench { Bench }
import ./dish { centimeter }
import ./levels { Level }
import ./progress { Progress }
import ./wire { Wire }

pub type Play { pub readonly level: Level, pub readonly bench: Bench }
  // Whatever the player does, the wire comes from this level's spool.
  claim @bench.wire.allowance == @level.spool_cm * centimeter

// The open dish has no verdict to spoil, so it starts out switched on.
pub fn Play.new(kept: Progress, level: Level) -> Play {
  claim result.level == level
  claim if result.bench.is_on { level == :open_dish }
  claim every wire: Wire {
    if kept.has_saved(level, wire) { result.bench.wire == wire }
  }

  var fresh = Bench(kept.wire_for(level))
  if level == :open_dish { fresh.flip_switch() }
  Play { level, bench: fresh }
}

pub fn Play.work(edit self, change: fn(edit Bench)) {
  claim @level == old @level

  change(edit @bench)
}

// Nobody has more wire under the dish than the level says that its spool holds.
pub proof fn no_wire_outruns_its_spool(play: Play) {
  claim play.bench.wire.pieces.sum(piece => piece.from.distance_to(piece.to))
    <= play.level.spool_cm * centimeter
}
