// What's kept between visits. Joining one tab's progress to another's is in joining.stet.
import json { Json }
import ./board { Board, workshop_name }
import ./challenge { Challenge }
import ./design { Design, Sketch }
import ./dish { Point, centimeter }
import ./levels { Level }
import ./wire { Wire }
import ./work { Work }

part joining

// `level` and the maps' keys are boards' names. `bests` has the length of the shortest wire that
// has won each one, and `best_wires` has that wire, unless an older save set it. Only `record`,
// `remove` and `take_on` write those.
pub type Progress {
  pub level: Text = "open_dish",
  pub wires: Map<Text, List<Point>> = Map(),
  pub readonly bests: Map<Text, Size> = Map(),
  pub readonly best_wires: Map<Text, List<Point>> = Map(),
  // The draft, and the code of each shared puzzle's first link, oldest first. These are checked as
  // they're used, so that a damaged one can't spoil the rest of the save.
  sketch: Sketch? = none,
  pub readonly shared: Map<Text, Text> = Map(),
}

pub Progress is Json

pub fn Progress.new(level: Level = :open_dish) -> Progress {
  claim result.bests.is_empty()

  Progress { level: level.name }
}

pub fn Progress.draft(self) -> Design {
  claim every draft: Design {
    if @has_draft(draft) { result == draft }
  }

  sketch = @sketch else return Design()
  sketch.checked() catch _ { Design() }
}

pub spec fn Progress.has_draft(self, draft: Design) -> Bool { @sketch == draft.sketch() }

// A name that the game doesn't have gives the open dish.
pub fn Progress.board_named(self, name: Str) -> Board {
  claim result.name() == name or result.is_open_dish()
  claim if result is :shared(_) { @shared.has(name) }

  if name == workshop_name { return :workshop(@draft()) }
  if @challenge(name) is some(sent) { return :shared(sent) }
  :built_in(Level.from_name(name) else :open_dish)
}

fn Progress.challenge(self, name: Str) -> Challenge? {
  sent = try Challenge.from_code(try @shared.get(name))
  if sent.name() == name { sent } else { none }
}

// The shared puzzles, newest first.
pub fn Progress.collection(self) -> List<Challenge> {
  @shared.keys().reversed().filter_map(name => @challenge(name))
}

// Adds a link's puzzle, unless an earlier link has, and makes it the one that's open.
pub fn Progress.collect(edit self, sent: Challenge) {
  // No link changes any wire, best or star, or the draft.
  claim identical(self, Progress { ..old self, level: @level, shared: @shared })

  // Nor does it change any title or hint that's there already.
  claim @level == sent.name() and @shared.has(@level)
  claim every name, code in old @shared {
    @shared.get(name) == code or (name == @level and (old self).challenge(name) is none)
  }

  name = sent.name()
  if @challenge(name) is none { @shared[name] = sent.code() }
  @level = name
}

// Removes a shared puzzle and all of its progress, and nothing else.
pub fn Progress.remove(edit self, sent: Challenge) {
  spec gone = sent.name()
  claim not (@shared.has(gone) or @wires.has(gone) or @bests.has(gone) or @best_wires.has(gone))
  claim @keeps_all_but(gone, old self) and @sketch == old @sketch
  claim every other: Text {
    other == gone or @shared.get(other) == (old @shared).get(other)
  }

  name = sent.name()
  @shared.retain((other, _) => other != name)
  @wires.retain((other, _) => other != name)
  @bests.retain((other, _) => other != name)
  @best_wires.retain((other, _) => other != name)
  if @level == name { @level = Level.open_dish.name }
}

pub table Standing | label: Str {
  unsolved         | "not solved"
  solved           | "solved"
  starred          | "solved with a star"
}

pub fn Progress.best(self, board: Board) -> Int? { Int(try @bests.get(board.name())) }

pub fn Progress.standing(self, board: Board) -> Standing {
  claim (result == :unsolved) == not @bests.has(board.name())
  claim (result == :starred)
    == (@bests.get(board.name()) is some(length)
      and board.star_cm() is some(star)
      and length <= star * centimeter)

  best = @best(board) else return :unsolved
  if board.star_cm() is some(star) and best <= star * centimeter { :starred } else { :solved }
}

// The first unsolved puzzle after this level, or failing that, before it.
pub fn Progress.next_unsolved(self, after: Level) -> Level? {
  unsolved = levels.puzzles.filter(level => @best(:built_in(level)) is none and level != after)
  unsolved.min_by(level => (Int(level) < Int(after), Int(level)))
}

// What's saved for the board of this name, or else what it starts out with.
pub fn Progress.work_on(self, name: Str) -> Work {
  start = Work.at_start(name)
  Work {
    points: @wires.get(name) else start.points,
    draft: if start.draft is none { none } else { @draft() },
  }
}

pub spec fn Progress.has_saved(self, board: Board, wire: Wire) -> Bool {
  @wires.get(board.name()) is some(points) and wire.is_laid_from(points, board.allowance())
}

// A saved wire is laid again point by point, so one that breaks the rules is dropped.
pub fn Progress.wire_for(self, board: Board) -> Wire {
  claim result.allowance == board.allowance()
  claim every wire: Wire {
    if @has_saved(board, wire) { result == wire }
  }

  Wire.through(@work_on(board.name()).points, board.allowance()) else Wire(board.allowance())
}

// The wire wins this board's puzzle from its own spool, at just the best length that's shown.
spec fn Progress.bears_out_best(self, board: Board, wire: Wire) -> Bool {
  wire.allowance == board.allowance()
    and wire.is_connected()
    and board.puzzle().is_won_by(wire, :forward)
    and @best(board) == wire.length
}

pub spec fn Progress.has_best_wire(self, board: Board, wire: Wire) -> Bool {
  @best_wires.get(board.name()) is some(points)
    and wire.is_laid_from(points, board.allowance())
    and @bears_out_best(board, wire)
}

// A save may have been damaged, so its wire is laid and judged again.
pub fn Progress.best_wire(self, board: Board) -> Wire? {
  claim if result is some(wire) { @bears_out_best(board, wire) }
  claim every wire: Wire {
    if @has_best_wire(board, wire) { result == wire }
  }

  wire = try Wire.through(try @best_wires.get(board.name()), board.allowance())
  if @best(board) != wire.length or not wire.is_connected() { return none }
  if board.puzzle().judge(wire, :forward).is_win() { wire } else { none }
}

// No other board's wire, best length or best wire has changed.
pub spec fn Progress.keeps_all_but(self, name: Str, before: Progress) -> Bool {
  every other: Text {
    if other != name {
      @bests.get(other) == before.bests.get(other)
        and @wires.get(other) == before.wires.get(other)
        and @best_wires.get(other) == before.best_wires.get(other)
    }
  }
}

pub fn Progress.record(edit self, board: Board, wire: Wire, is_won: Bool) {
  // Only a win sets a best length, and nothing takes one away or makes it worse.
  claim if not is_won { identical(@bests, old @bests) }
  claim every name, best in old @bests { @bests.get(name) is some(now) and now <= best }

  // A win is always recorded, at just its wire's length, unless an earlier one was shorter.
  spec shortest = if (old @bests).get(board.name()) is some(earlier) and earlier < wire.length {
    earlier
  } else {
    wire.length
  }

  claim if is_won {
    @bests.get(board.name()) == shortest and @best(board) == shortest
  }

  // No best wire is ever lost, except to a shorter win of its own puzzle.
  claim every earlier: Wire {
    if (old self).has_best_wire(board, earlier) and not (is_won and wire.length < earlier.length) {
      @has_best_wire(board, earlier)
    }
  }

  // The next visit opens this board, with this very wire.
  claim @level == board.name()
  claim if board is :workshop(draft) { @has_draft(draft) } else { @sketch == old @sketch }
  claim if wire.allowance == board.allowance() { @has_saved(board, wire) }

  claim @keeps_all_but(board.name(), old self)

  // No move brings back a puzzle that has been removed.
  claim identical(@shared, old @shared)

  @level = board.name()
  if board is :workshop(draft) { @sketch = draft.sketch() }
  @wires[board.name()] = wire.points()
  if not is_won { return }

  // A tie keeps the earlier wire, if there is one.
  best = @best(board) else wire.length
  if wire.length < best or (wire.length == best and @best_wire(board) is none) {
    @bests[board.name()] = wire.length
    @best_wires[board.name()] = wire.points()
  }
}
