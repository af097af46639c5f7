// What a player has made on one board, which is saved, undone and replaced as one thing.
import ./board { workshop_name }
import ./design { Design }
import ./dish { Point }
import ./levels { Level }

// A wire, along with its draft if it's the Workshop's. This keeps just the wire's points, so that
// only a draft can bring another spool with it.
pub data Work { points: List<Point>, draft: Design? }

const open_dish_points = Level.open_dish.solution().points()

// How the board of this name starts out.
pub fn Work.at_start(name: Str) -> Work {
  Work {
    points: if name == Level.open_dish.name { open_dish_points } else { [] },
    draft: if name == workshop_name { Design() } else { none },
  }
}
