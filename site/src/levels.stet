// The dishes that there are to play.
import ./dish { Point, centimeter }
import ./liquid { calm_limit }
import ./puzzle { Puzzle }
import ./route { Coil, Leg }
import ./wire { Allowance, Wire }

// A win that uses no more than `star_cm` of wire earns a star.
pub table Level  | title: Str       | spool_cm: Int | star_cm: Int | threshold: Int {
  open_dish      | "The Open Dish"  | 200           | 0            | 0
  first_loop     | "First Loop"     | 50            | 33           | 150
  two_peaks      | "Two Peaks"      | 68            | 53           | 160
  narrows        | "The Narrows"    | 55            | 42           | 180
  dead_weight    | "Dead Weight"    | 62            | 50           | 360
  short_measure  | "Short Measure"  | 47            | 42           | 130
  blockade       | "Blockade"       | 46            | 34           | 190
  lagoon         | "The Lagoon"     | 92            | 79           | 180
  close_quarters | "Close Quarters" | 46            | 35           | 190
  figure_eight   | "Figure Eight"   | 80            | 66           | 300
  regatta        | "Regatta"        | 120           | 100          | 180
}

// No bead can lift on calm liquid.
claim every level: Level { level == :open_dish or level.threshold >= calm_limit }

// The open dish comes before the puzzles, which are numbered from 1.
pub const puzzles: List<Level> = Level.all.filter(level => level != :open_dish)

pub fn Level.allowance(self) -> Allowance { @spool_cm * centimeter }

pub fn Level.puzzle(self) -> Puzzle {
  // The threshold that's judged by is the one that the page displays.
  claim result.threshold == @threshold

  Puzzle { beads: spots(beads(self)), boats: spots(boats(self)), threshold: @threshold }
}

// A wire that wins the level. For the open dish, it's the flower that greets a new player.
pub fn Level.solution(self) -> Wire {
  Wire.through(route.points(legs(self)), @allowance()) else panic("a solution outgrew its spool")
}

pub fn Level.solution_coils(self) -> List<Coil> { route.coils(legs(self)) }

pub table advice(level: Level) -> Str {
  :open_dish      => "Pull at the wire and watch the spikes follow it, or clear it and draw your own."
  :first_loop     => "One strand is too weak to lift a bead. Loop the wire around it to concentrate the field."
  :two_peaks      => "Spikes follow the wire wherever it goes, so give the boats a wide berth."
  :narrows        => "Strands that run in opposite directions cancel. Come back the way you went."
  :dead_weight    => "This bead is heavy. Every turn of a coil adds to the field, and tight turns add most."
  :short_measure  => "There's too little wire for a coil under each bead. Can they share one?"
  :blockade       => "There's no way around. Two opposed strands can slip right under a keel."
  :lagoon         => "Wire that surrounds a boat is a loop too. Keep the middle of the dish still."
  :close_quarters => "A small, neat coil keeps its field to itself."
  :figure_eight   => "Two heavy beads, with boats between them. Try winding one coil each way."
  :regatta        => "Four beads, six boats, and everything that you've learned."
}

fn spots(places: [(Int, Int)]) -> List<Point> { places.map(((x, y)) => Point(x, y)) }

fn beads(level: Level) -> List<(Int, Int)> {
  match level {
    :open_dish => []
    :first_loop => [(0, -80)]
    :two_peaks => [(-470, -150), (470, -150)]
    :narrows => [(0, -560)]
    :dead_weight => [(0, -250)]
    :short_measure => [(-220, -60), (0, -280), (220, -60), (0, 160)]
    :blockade => [(0, -150)]
    :lagoon => [(-470, 260), (0, -520), (470, 260)]
    :close_quarters => [(-110, -200)]
    :figure_eight => [(-240, -120), (240, -120)]
    :regatta => [(-600, 300), (-380, -560), (380, -560), (600, 300)]
  }
}

fn boats(level: Level) -> List<(Int, Int)> {
  match level {
    :open_dish => []
    :first_loop => [(600, -340)]
    :two_peaks => [(-700, 500), (0, -230), (700, 500)]
    :narrows => [(-780, 150), (-470, 150), (-165, 150), (165, 150), (470, 150), (780, 150)]
    :dead_weight => [(-480, -330), (0, 420), (480, -330)]
    :short_measure => [(-600, -420), (600, -420)]
    :blockade => [(-350, 50), (-350, -350), (0, -550), (350, -350), (350, 50), (0, 250)]
    :lagoon => [(-520, -330), (0, 0), (520, -330)]
    :close_quarters => [(-200, 330), (140, -200), (480, 250)]
    :figure_eight => [(-660, -120), (0, -370), (0, 130)]
    :regatta => [(-640, -190), (0, -660), (640, -190), (-190, 430), (0, -260), (190, 430)]
  }
}

fn legs(level: Level) -> List<Leg> {
  match level {
    :open_dish => [
      :coil(-330, 450, 130, 110, 790),
      :coil(-530, -170, 130, 160, 790),
      :coil(0, -560, 130, 235, 790),
      :coil(530, -170, 130, 305, 790),
      :coil(330, 450, 130, 20, 790),
    ]
    :first_loop => [:coil(0, -80, 110, 190, 520)]
    :two_peaks => [
      :to(-480, 140), :coil(-470, -150, 110, 170, 520), :to(0, 0), :coil(470, -150, 110, 210, 520),
      :to(310, 590),
    ]
    :narrows => [:to(-40, 130), :coil(0, -560, 110, 180, 550), :to(40, 120)]
    :dead_weight => [:to(-10, 450), :coil(0, -250, 110, 180, 1270), :to(30, 470)]
    :short_measure => [:coil(0, -60, 220, 150, 600)]
    :blockade => [
      :to(-15, 330), :to(-15, 170), :coil(0, -150, 110, 170, 560), :to(15, 170), :to(15, 330),
    ]
    :lagoon => [
      :coil(-470, 260, 110, 150, 490), :to(-120, 230), :coil(470, 260, 110, 100, -850),
      :to(260, -300), :coil(0, -520, 110, -40, -530), :to(140, -80), :to(190, 120),
    ]
    :close_quarters => [:to(-70, 350), :coil(-110, -200, 110, 140, 530), :to(0, 230)]
    :figure_eight => [
      :to(10, 600), :coil(240, -120, 110, 40, -880), :coil(-240, -120, 110, 60, 970), :to(170, 40),
    ]
    :regatta => [
      :to(0, 360), :to(-60, 250), :to(-200, 210), :coil(-600, 300, 110, 40, 560), :to(-450, -110),
      :coil(-380, -560, 110, 150, 590), :to(-140, 20), :to(100, 30),
      :coil(380, -560, 110, 170, 580), :to(440, -130), :coil(600, 300, 110, 300, 570),
      :to(200, 210), :to(90, 240), :to(20, 350),
    ]
  }
}
