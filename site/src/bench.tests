import ./testing/fixtures { pond, square_coil, wire_of }

fn Bench.stroke(edit self, points: [Point]) {
  @press(points[0])
  for point in points { @drag(point) }
  @release(points[points.size - 1])
}

fn wired() -> Bench {
  var bench = Bench(Wire(4000))
  bench.stroke([Point(-160, 0), Point(160, 0), Point(170, 950)])
  bench
}

test "the switch only works once the wire is let go at the second terminal" {
  var bench = Bench(Wire(4000))
  bench.stroke([dish.first_terminal, Point(170, 950), Point(0, 0)])
  bench.flip_switch()
  expect not bench.is_on
  bench.stroke([Point(170, 950)])
  bench.flip_switch()
  expect bench.is_on
}

test "a stroke is one step, and undoing it switches off" {
  var bench = wired()
  bench.flip_switch()
  bench.undo()
  expect bench.wire.length == 0 and not bench.is_on and not bench.can_undo()
  bench.redo()
  expect bench.wire == wired().wire and not bench.is_on
}

test "an interrupted stroke ends there, and is one step" {
  var bench = Bench(Wire(4000))
  bench.press(Point(0, 0))
  bench.let_go()
  bench.drag(Point(300, 0))
  bench.release(second_terminal)
  expect bench.wire.points() == [Point(0, 0)]
  bench.undo()
  expect bench.wire.length == 0 and not bench.can_undo()
}

test "a press far from the dish, or on the tip, lays nothing" {
  var bench = Bench(Wire(4000))
  bench.stroke([Point(1100, -1100)])
  bench.stroke([Point(-150, 975)])
  expect bench.wire.length == 0 and not bench.can_undo()
}

test "undo in the middle of a stroke takes back just that stroke, and ends it" {
  var bench = Bench(Wire(4000))
  bench.stroke([Point(-160, 0)])
  bench.press(Point(300, 0))
  bench.undo()
  bench.drag(Point(500, 0))
  expect bench.wire.points() == [Point(-160, 0)]
}

test "a wire that has run short still connects" {
  var bench = Bench(Wire(640))
  bench.stroke([Point(-160, 0), Point(900, 0), second_terminal])
  expect bench.wire.is_connected() and bench.wire.length == 640
}

test "a click on a finished wire, or a drag that misses it, changes nothing" {
  var bench = wired()
  bench.stroke([Point(-160, 490)])
  bench.stroke([Point(-600, 0), Point(-700, 0)])
  expect bench.wire == wired().wire
}

type Place = (i8, i8)

type Move =
  | stroke(Place, Place)
  | interrupted(Place, Place)
  | connect
  | reel_in
  | clear
  | undo
  | redo

fn spread(place: Place) -> Point { Point(Int(place.0) * 8, Int(place.1) * 8) }

test "undo and redo agree with a plain list of the wires so far" (moves: List<Move>) {
  var bench = wired(), wires: List<Wire> = [Wire(4000), wired().wire], at = 1
  for move in moves {
    match move {
      :stroke(from, to) => bench.stroke([spread(from), spread(to)])
      :interrupted(from, to) => {
        bench.press(spread(from))
        bench.drag(spread(to))
        in_hand = bench.wire
        bench.let_go()
        expect bench.wire == in_hand
      }
      :connect => bench.rewire(it => it.connect())
      :reel_in => bench.rewire(it => it.reel_in(200))
      :clear => bench.rewire(it => it = Wire(it.allowance))
      :undo => bench.undo()
      :redo => bench.redo()
    }

    if move is :undo {
      at = max(at - 1, 0)
    } else if move is :redo {
      at = min(at + 1, wires.size - 1)
    } else if bench.wire != wires[at] {
      at += 1
      wires.truncate(at)
      wires.push(bench.wire)
    }

    expect bench.wire == wires[at]
    expect bench.can_undo() == (at > 0) and bench.can_redo() == (at < wires.size - 1)
  }
}

test "a first stroke lays nothing just when it starts on the right terminal" (
  start: Place,
  rest: List<Place>,
) {
  from = Point(160 + Int(start.0), 980 - Int(start.1).abs()).kept_in_dish()
  var bench = Bench(Wire(4000))
  bench.stroke([from] + rest.map(spread))
  is_on_terminal = F64(from.x - 160).hypot(F64(from.y - 980)) <= 90.0
  expect bench.wire.pieces.is_empty() == is_on_terminal and bench.can_undo() != is_on_terminal
}

fn drafting(places: [(Int, Int)]) -> Bench { Bench(wire_of(places, pond()), draft: pond()) }

test "an edit switches off and is one step, unless it's refused or changes nothing" {
  var bench = drafting(square_coil)
  bench.flip_switch()
  bench.amend(:threshold(150))
  expect bench.amend(:threshold(59)) fails Fault.threshold
  expect bench.is_on and not bench.can_undo()

  bench.amend(:threshold(228))
  expect not bench.is_on and bench.draft?.threshold == 228
  bench.flip_switch()
  bench.undo()
  expect not bench.is_on and bench.draft == pond() and not bench.can_undo()
}

test "the spool can't be set below what the wire needs, counting its way home" {
  (places, needs) = if each(false, true) { (square_coil, 34) } else { ([(-160, 0)].list(), 21) }
  var bench = drafting(places)
  expect bench.amend(:spool_cm(needs - 1)) fails Fault.wire_needs(needs)
  bench.amend(:spool_cm(needs))
  expect bench.wire.allowance == 100 * needs
}

type DraftMove = stroke(Place) | clear | spool(u8) | add(Place) | undo | redo

test "edits and the wire's steps are undone in one order, each with its own spool" (
  moves: List<DraftMove>,
) {
  var bench = drafting(square_coil), at = 0
  var states: List<(Wire, Design?)> = [(bench.wire, bench.draft)]
  for move in moves {
    match move {
      :stroke(to) => bench.stroke([bench.wire.tip(), spread(to)])
      :clear => bench.rewire(it => it = Wire(it.allowance))
      :spool(cm) => bench.amend(:spool_cm(Int(cm))) catch _ {}
      :add(place) => bench.amend(:add(:boat, spread(place))) catch _ {}
      :undo => bench.undo()
      :redo => bench.redo()
    }

    if move is :undo {
      at = max(at - 1, 0)
    } else if move is :redo {
      at = min(at + 1, states.size - 1)
    } else if (bench.wire, bench.draft) != states[at] {
      at += 1
      states.truncate(at)
      states.push((bench.wire, bench.draft))
    }

    expect (bench.wire, bench.draft) == states[at]
    expect bench.draft is some(draft) and bench.wire.needs() <= 100 * draft.spool_cm
    expect bench.can_undo() == (at > 0) and bench.can_redo() == (at < states.size - 1)
  }
}
