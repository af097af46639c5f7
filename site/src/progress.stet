// What's kept between visits.
import json { Json }
import ./dish { Point, centimeter }
import ./levels { Level }
import ./wire { Wire }

// The maps are keyed by a level's name. `bests` has the length of the shortest wire that has won
// each one, and `best_wires` has that wire, unless an older save set it. Only `record` writes
// those.
pub type Progress {
  pub level: Level = :open_dish,
  pub wires: Map<Text, List<Point>> = Map(),
  pub readonly bests: Map<Text, Size> = Map(),
  pub readonly best_wires: Map<Text, List<Point>> = Map(),
}

pub Progress is Json

pub fn Progress.new(level: Level = :open_dish) -> Progress {
  claim result.bests.is_empty()

  Progress { level }
}

pub table Standing | label: Str {
  unsolved         | "not solved"
  solved           | "solved"
  starred          | "solved with a star"
}

pub fn Progress.best(self, level: Level) -> Int? { Int(try @bests.get(level.name)) }

pub fn Progress.standing(self, level: Level) -> Standing {
  claim (result == :unsolved) == not @bests.has(level.name)
  claim (result == :starred)
    == (@bests.get(level.name) is some(length) and length <= level.star_cm * centimeter)

  best = @best(level) else return :unsolved
  if best <= level.star_cm * centimeter { :starred } else { :solved }
}

// The first unsolved puzzle after this level, or failing that, before it.
pub fn Progress.next_unsolved(self, after: Level) -> Level? {
  unsolved = levels.puzzles.filter(level => @best(level) is none and level != after)
  unsolved.min_by(level => (Int(level) < Int(after), Int(level)))
}

pub spec fn Progress.has_saved(self, level: Level, wire: Wire) -> Bool {
  @wires.get(level.name) is some(points) and wire.is_laid_from(points, level.allowance())
}

// A saved wire is laid again point by point, so one that breaks the rules is dropped.
pub fn Progress.wire_for(self, level: Level) -> Wire {
  claim result.allowance == level.allowance()
  claim every wire: Wire {
    if @has_saved(level, wire) { result == wire }
  }

  bare = Wire(level.allowance())
  if @wires.get(level.name) is some(points) {
    return Wire.through(points, level.allowance()) else bare
  }

  if level == :open_dish { level.solution() } else { bare }
}

// The wire wins this level's puzzle from its own spool, at just the best length that's shown.
spec fn Progress.bears_out_best(self, level: Level, wire: Wire) -> Bool {
  wire.allowance == level.allowance()
    and wire.is_connected()
    and level.puzzle().is_won_by(wire, :forward)
    and @best(level) == wire.length
}

pub spec fn Progress.has_best_wire(self, level: Level, wire: Wire) -> Bool {
  @best_wires.get(level.name) is some(points)
    and wire.is_laid_from(points, level.allowance())
    and @bears_out_best(level, wire)
}

// A save may have been damaged, so its wire is laid and judged again.
pub fn Progress.best_wire(self, level: Level) -> Wire? {
  claim if result is some(wire) { @bears_out_best(level, wire) }
  claim every wire: Wire {
    if @has_best_wire(level, wire) { result == wire }
  }

  wire = try Wire.through(try @best_wires.get(level.name), level.allowance())
  if @best(level) != wire.length or not wire.is_connected() { return none }
  if level.puzzle().judge(wire, :forward).is_win() { wire } else { none }
}

pub fn Progress.record(edit self, level: Level, wire: Wire, is_won: Bool) {
  // Only a win sets a best length, and nothing takes one away or makes it worse.
  claim if not is_won { identical(@bests, old @bests) }
  claim every name, best in old @bests { @bests.get(name) is some(now) and now <= best }

  // A win is always recorded, at just its wire's length, unless an earlier one was shorter.
  spec shortest = if (old @bests).get(level.name) is some(earlier) and earlier < wire.length {
    earlier
  } else {
    wire.length
  }

  claim if is_won {
    @bests.get(level.name) == shortest and @best(level) == shortest
  }

  // No best wire is ever lost, except to a shorter win of its own puzzle.
  claim every earlier: Wire {
    if (old self).has_best_wire(level, earlier) and not (is_won and wire.length < earlier.length) {
      @has_best_wire(level, earlier)
    }
  }

  // The next visit opens this level, with this very wire.
  claim @level == level
  claim if wire.allowance == level.allowance() { @has_saved(level, wire) }

  // No other level's wire, best length or best wire changes.
  claim every other: Level {
    if other != level {
      @bests.get(other.name) == (old @bests).get(other.name)
        and @wires.get(other.name) == (old @wires).get(other.name)
        and @best_wires.get(other.name) == (old @best_wires).get(other.name)
    }
  }

  @level = level
  @wires[level.name] = wire.points()
  if not is_won { return }

  // A tie keeps the earlier wire, if there is one.
  best = @best(level) else wire.length
  if wire.length < best or (wire.length == best and @best_wire(level) is none) {
    @bests[level.name] = wire.length
    @best_wires[level.name] = wire.points()
  }
}
