import ./challenge { Challenge }
import ./dish { Point, first_terminal, second_terminal }
import ./levels { Level, puzzles }
import ./testing/fixtures { progress_with }
import ./testing/hands { steps_along, steps_into_corners }
import ./testing/slow_models { stay_together }

test "a winning wire counts once it's switched on, whichever way the current runs" {
  solution = Level.narrows.solution()
  var kept = progress_with(:narrows, solution.points())
  var play = Play(kept, :built_in(:narrows))
  if each(false, true) { play.change_bench(it => it.reverse_current()) }
  play.save_to(edit kept)
  expect kept.bests.is_empty()

  play.change_bench(it => it.flip_switch())
  play.save_to(edit kept)
  expect kept.best(:built_in(:narrows)) == solution.length and kept.bests.size == 1
}

test "another level's solution doesn't count" {
  var kept = progress_with(:two_peaks, Level.first_loop.solution().points())
  var play = Play(kept, :built_in(:two_peaks))
  play.change_bench(it => it.flip_switch())
  play.save_to(edit kept)
  expect play.bench.is_on and kept.bests.is_empty()
}

test "a drag along the hint earns each puzzle's star" {
  level = puzzles[each(0..puzzles.size)]
  var kept = Progress(), play = Play(kept, :built_in(level))
  play.change_bench(it => it.press(first_terminal))
  hint = level.solution()
  steps = if each(false, true) { steps_into_corners(hint) } else { steps_along(hint) }
  for step in steps { play.change_bench(it => it.drag(step)) }
  play.change_bench(it => it.release(second_terminal))
  play.change_bench(it => it.flip_switch())
  play.save_to(edit kept)
  expect kept.standing(:built_in(level)) == :starred
}

test "Regatta, dragged along its hint, makes a short link whose star is 99 cm" {
  kept = Progress()
  var play = Play(kept, :built_in(:regatta))
  play.change_bench(it => it.press(first_terminal))
  for step in steps_into_corners(Level.regatta.solution()) {
    play.change_bench(it => it.drag(step))
  }

  play.change_bench(it => it.release(second_terminal))
  play.copy_to_workshop(kept)
  expect play.to_share() is none
  play.change_bench(it => it.flip_switch())

  code = play.to_share()?.code() else panic("it's won")
  opened = Challenge.from_code(code) else panic("the link is sound")
  expect code.size < 500 and stay_together(opened.hint, play.bench.wire)
  expect opened.design.puzzle() == Level.regatta.puzzle() and opened.design.spool_cm == 120
  expect play.bench.wire.length.ceil_div(10) == 984 and opened.star_cm() == 99
}
