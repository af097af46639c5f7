import ./dish
import ./testing/fixtures { pond, pond_sketch, small_coil, square_coil }
import ./testing/links { challenge_of }

fn joined(take ours: Progress, before: Progress, after: Progress) -> Progress {
  ours.take_on(before, after)
  ours
}

test "another tab's save of a wire or draft as it starts out doesn't replace an unsaved one" {
  (ours_on, theirs_on) = [
    (Board.built_in(:first_loop), Board.built_in(:first_loop)),
    (Board.built_in(:open_dish), Board.built_in(:open_dish)),
    (Board.workshop(pond()), Board.workshop(Design())),
  ][each(0..3)]
  var ours = Progress(), theirs = Progress()
  ours.record(ours_on, hairpin(2000), false)
  theirs.record(theirs_on, theirs.wire_for(theirs_on), false)
  expect joined(ours, Progress(), theirs) == ours
}

test "of two tabs' bests the shorter stays, and in a tie the one that was saved" {
  board = Board.built_in(:first_loop)
  other = Wire.through(
    [Point(-160, 140), Point(0, 140), Point(160, 140), dish.second_terminal],
    5000,
  ) else panic("it fits")
  length = each(1998, 2000, 2002)
  var ours = Progress(), theirs = Progress()
  ours.record(board, hairpin(length), true)
  theirs.record(board, other, true)
  both = joined(ours, Progress(), theirs)
  best = if length < 2000 { hairpin(length) } else { other }
  expect both.best(board) == best.length and both.best_wires.get("first_loop") == best.points()
  expect both.wire_for(board) == other
}

test "a removal that's saved stays, and one that isn't gives way only to a change to its puzzle" {
  sent = challenge_of(pond_sketch, square_coil)
  var before = Progress()
  before.collect(sent)
  before.record(:shared(sent), hairpin(4000), true)
  var removed = copy before, played = copy before, elsewhere = copy before
  removed.remove(sent)
  played.record(:shared(sent), hairpin(3000), each(false, true))
  elsewhere.record(:built_in(:first_loop), hairpin(2000), false)

  expect joined(played, before, removed) == removed
  expect joined(removed, before, played) == played
  both = joined(removed, before, elsewhere)
  expect both.shared.is_empty() and both.bests.is_empty() and both.wires.keys() == ["first_loop"]
}

test "a link that was opened while nothing could be saved is listed as older than a later one" {
  (earlier, later) = (challenge_of(pond_sketch, square_coil), challenge_of(pond_sketch, small_coil))
  var ours = Progress(), theirs = Progress()
  ours.collect(earlier)
  theirs.collect(later)
  expect joined(ours, Progress(), theirs).collection() == [later, earlier]
}
