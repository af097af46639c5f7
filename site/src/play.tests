import ./dish { Point }

fn with_wire(level: Level, points: List<Point>) -> Progress {
  var kept = Progress()
  kept.wires[level.name] = points
  kept
}

test "a winning wire counts once it's switched on, whichever way the current runs" {
  solution = Level.narrows.solution()
  var kept = with_wire(:narrows, solution.points())
  var play = Play(kept, :narrows)
  if each(false, true) { play.work(it => it.reverse_current()) }
  play.save_to(edit kept)
  expect kept.bests.is_empty()

  play.work(it => it.flip_switch())
  play.save_to(edit kept)
  expect kept.best(:narrows) == solution.length and kept.bests.size == 1
}

test "another level's solution doesn't count" {
  var kept = with_wire(:two_peaks, Level.first_loop.solution().points())
  var play = Play(kept, :two_peaks)
  play.work(it => it.flip_switch())
  play.save_to(edit kept)
  expect play.bench.is_on and kept.bests.is_empty()
}
