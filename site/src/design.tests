import ./testing/fixtures { pond, pond_sketch }

test "a bead or a boat may stand right at a limit, and not past it" {
  kind = each(Floater.bead, Floater.boat)
  expect pond().fault_of(:add(kind, Point(0, -900))) is none
  expect pond().fault_of(:add(kind, Point(0, -901))) == :too_far_out
  expect pond().fault_of(:add(kind, Point(140, -80))) is none
  expect pond().fault_of(:add(kind, Point(139, -80))) == :too_close
  expect pond().fault_of(:add(kind, Point(600, -340))) == :too_close
}

test "there's room for a sixth bead and an eighth boat, and no more" {
  var design = Design()
  for i in 0..6 {
    design = design.after(:add(:bead, Point(140 * i, 0))).checked()
  }

  for i in 0..8 {
    design = design.after(:add(:boat, Point(140 * i - 500, 200))).checked()
  }

  expect design.fault_of(:add(:bead, Point(0, -500))) == :too_many_beads
  expect design.fault_of(:add(:boat, Point(0, -500))) == :too_many_boats
}

test "the threshold, the spool and the title have their limits" {
  expect [59, 60, 600, 601].map(it => pond().fault_of(:threshold(it)) is none)
    == [false, true, true, false]
  expect [9, 10, 200, 201].map(it => pond().fault_of(:spool_cm(it)) is none)
    == [false, true, true, false]
  expect [0, 1, 40, 41].map(it => pond().fault_of(:title("🧲".repeat(it))) is none)
    == [false, true, true, false]
}

test "a move or a removal touches just what stands at that spot" {
  (bead, right, left) = (Point(0, -80), Point(600, -340), Point(-600, -340))
  expect pond().after(:move(right, Point(0, 400)))
    == Sketch { ..pond_sketch, boats: [Point(0, 400), left] }
  expect pond().after(:move(bead, Point(1, -80))).checked().beads == [Point(1, -80)]
  expect pond().after(:remove(right)) == Sketch { ..pond_sketch, boats: [left] }
  expect pond().after(:remove(bead)) == Sketch { ..pond_sketch, beads: [] }
  expect pond().after(:move(Point(5, 5), Point(0, 400))) == pond_sketch
}

test "there's always a free spot, wherever the rest stand" (places: [(i8, i8); 13]) {
  var design = Design()
  for i, (x, y) in places {
    kind: Floater = if i < 5 { :bead } else { :boat }
    change = Edit.add(kind, Point(4 * Int(x), 4 * Int(y)))
    design = design.after(
      if design.fault_of(change) is none { change } else { :add(kind, design.free_spot()) }
    ).checked()
  }

  expect design.fault_of(:add(:bead, design.free_spot())) is none
}
