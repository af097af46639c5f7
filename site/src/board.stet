// Whatever can be in the dish: one of the game's own levels, the Workshop's draft, or a puzzle from
// a link.
import ./challenge { Challenge }
import ./design { Design, Sketch }
import ./dish { centimeter }
import ./levels { Level }
import ./puzzle { Puzzle }
import ./route { Coil }
import ./wire { Allowance, Wire }

pub const workshop_name = "workshop"

pub type Board = built_in(Level) | workshop(Design) | shared(Challenge)

// What its wire and its best are saved under.
pub fn Board.name(self) -> Text {
  match self {
    :built_in(level) => level.name
    :workshop(_) => workshop_name
    :shared(sent) => sent.name()
  }
}

pub fn Board.is_open_dish(self) -> Bool { self is :built_in(:open_dish) }

// Only the Workshop has one.
pub fn Board.draft_being_edited(self) -> Design? {
  :workshop(draft) = self else return none
  draft
}

pub fn Board.title(self) -> Text {
  match self {
    :built_in(level) => level.title
    :workshop(draft) => draft.title
    :shared(sent) => sent.design.title
  }
}

pub fn Board.advice(self) -> Str {
  match self {
    :built_in(level) => levels.advice(level)
    :workshop(_) => "This is your Workshop. Set out beads and boats, then solve it to share it."
    :shared(_) =>
      "A shared puzzle. Its maker has solved it, and the star is for matching their wire."
  }
}

pub fn Board.puzzle(self) -> Puzzle {
  match self {
    :built_in(level) => level.puzzle()
    :workshop(draft) => draft.puzzle()
    :shared(sent) => sent.design.puzzle()
  }
}

pub fn Board.spool_cm(self) -> Int {
  match self {
    :built_in(level) => level.spool_cm
    :workshop(draft) => draft.spool_cm
    :shared(sent) => sent.design.spool_cm
  }
}

pub fn Board.allowance(self) -> Allowance { @spool_cm() * centimeter }

// It's none where there's no star to earn.
pub fn Board.star_cm(self) -> Int? {
  match self {
    :built_in(:open_dish) | :workshop(_) => none
    :built_in(level) => level.star_cm
    :shared(sent) => sent.star_cm()
  }
}

// The draft that "Copy to Workshop" would make of this puzzle, if it can be copied.
pub fn Board.copy_for_workshop(self) -> Design? {
  claim if result is some(draft) {
    draft.puzzle() == @puzzle() and draft.spool_cm == @spool_cm()
  }

  match self {
    :built_in(:open_dish) | :workshop(_) => none
    :shared(sent) => sent.design
    :built_in(level) => {
      Puzzle { beads, boats, threshold } = level.puzzle()
      sketch = Sketch { title: level.title, beads, boats, threshold, spool_cm: level.spool_cm }
      sketch.checked() catch _ { panic("a level breaks the Workshop's limits") }
    }
  }
}

pub fn Board.hint(self) -> Wire? {
  match self {
    :built_in(level) => level.solution()
    :workshop(_) => none
    :shared(sent) => sent.hint
  }
}

pub fn Board.hint_coils(self) -> List<Coil> {
  :built_in(level) = self else return []
  level.solution_coils()
}

// Play and Progress know a board only by the methods above, so these tie them to what it holds.
pub proof fn a_level_is_played_as_it_is_listed(level: Level) {
  spec board = Board.built_in(level)
  claim board.puzzle() == level.puzzle() and board.spool_cm() == level.spool_cm
  claim board.name() == level.name and (level == :open_dish or board.star_cm() == level.star_cm)
}

pub proof fn a_design_is_played_as_it_was_made(board: Board, design: Design) {
  require board == :workshop(design) or (board is :shared(sent) and sent.design == design)
  claim board.puzzle().beads == design.beads and board.puzzle().boats == design.boats
  claim board.puzzle().threshold == design.threshold and board.spool_cm() == design.spool_cm
  claim if board is :shared(sent) {
    board.hint() == sent.hint and board.star_cm() == sent.star_cm() and board.name() == sent.name()
  } else {
    board.hint() is none and board.star_cm() is none and board.name() == workshop_name
  }
}

// No link can reach what's saved for the ten, the open dish or the draft.
pub proof fn a_shared_name_is_its_own(sent: Challenge, level: Level) {
  claim sent.name() != level.name and sent.name() != workshop_name and level.name != workshop_name
}
