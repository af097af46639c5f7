// Joins two saves. A tab needs this when its storage was full, and other tabs have saved meanwhile.
part of progress

// Takes on what other tabs have saved, while this one had changes of its own that it couldn't save.
// The storage held `before`, and now holds `after`.
pub fn Progress.take_on(edit self, before: Progress, after: Progress) {
  claim @level == after.level
  claim every name: Text { @joins(name, old self, before, after) }

  @level = after.level
  names = Set.of(before.names() + after.names())
  for name in names {
    invariant @level == after.level
    invariant every other: Text {
      if _rest.has(other) {
        @agrees_on(other, old self)
      } else {
        @joins(other, old self, before, after)
      }
    }

    @take_on_board(name, before, after)
  }
}

// What has to be true of one board, once `ours` has taken on the others' saves.
spec fn Progress.joins(self, name: Str, ours: Progress, before: Progress, after: Progress) -> Bool {
  they_removed = before.shared.has(name) and not after.shared.has(name)
  we_removed = before.shared.has(name) and not ours.shared.has(name)
  work = if after.work_on(name) == before.work_on(name) { ours } else { after }

  // A wire or draft that they changed stays, and otherwise ours does.
  (they_removed or we_removed or @has_work_of(work, name))
    // No best that either has set is lost or made worse, and it stays with its own wire.
    and (they_removed or we_removed or @is_no_worse_than(ours, name))
    and (after.bests.get(name) == before.bests.get(name) or @is_no_worse_than(after, name))
    and (@has_best_of(ours, name) or @has_best_of(after, name))
    // A puzzle that either has opened is listed, and one that they removed doesn't come back.
    and (they_removed or not ours.shared.has(name) or @shared.has(name))
    and (we_removed or not after.shared.has(name) or @shared.has(name))
    and (not they_removed or @agrees_on(name, after))
}

spec fn Progress.has_work_of(self, other: Progress, name: Str) -> Bool {
  @wires.get(name) == other.wires.get(name) and (name != workshop_name or @sketch == other.sketch)
}

spec fn Progress.has_best_of(self, other: Progress, name: Str) -> Bool {
  @bests.get(name) == other.bests.get(name) and @best_wires.get(name) == other.best_wires.get(name)
}

spec fn Progress.agrees_on(self, name: Str, other: Progress) -> Bool {
  @has_work_of(other, name)
    and @has_best_of(other, name)
    and @shared.get(name) == other.shared.get(name)
}

spec fn Progress.is_no_worse_than(self, other: Progress, name: Str) -> Bool {
  if other.bests.get(name) is some(best) {
    @bests.get(name) is some(now) and now <= best
  } else {
    true
  }
}

fn Progress.names(self) -> List<Text> {
  @shared.keys() + @wires.keys() + @bests.keys() + @best_wires.keys() + [workshop_name]
}

fn Progress.take_on_board(edit self, name: Str, before: Progress, after: Progress) {
  claim @level == old @level and @joins(name, old self, before, after)
  claim every other: Text { other == name or @agrees_on(other, old self) }

  is_relisted = after.shared.get(name) != before.shared.get(name)

  // Saving a wire or a draft as it starts out is no change to it.
  is_reworked = after.work_on(name) != before.work_on(name)
  has_new_best = after.bests.get(name) != before.bests.get(name)
    or after.best_wires.get(name) != before.best_wires.get(name)
  if not (is_relisted or is_reworked or has_new_best) { return }

  // If either tab has removed the puzzle, the whole of it is as the other tab saved it.
  is_removed = before.shared.has(name) and not (after.shared.has(name) and @shared.has(name))
  if is_removed or is_relisted { copy_entry(edit @shared, after.shared, name) }
  if is_removed or is_reworked {
    copy_entry(edit @wires, after.wires, name)
    if name == workshop_name { @sketch = after.sketch }
  }

  if is_removed or (has_new_best and after.matches_or_beats(self, name)) {
    copy_entry(edit @bests, after.bests, name)
    copy_entry(edit @best_wires, after.best_wires, name)
  }
}

// A best that has no wire doesn't match one of the same length.
fn Progress.matches_or_beats(self, other: Progress, name: Str) -> Bool {
  best = @bests.get(name) else return false
  rival = other.bests.get(name) else return true
  best < rival or (best == rival and @best_wires.has(name))
}

fn copy_entry<V: Copy + Owned>(edit to: Map<Text, V>, from: Map<Text, V>, name: Str) {
  if from.get(name) is some(value) {
    to[name] = value
  } else {
    to.retain((other, _) => other != name)
  }
}
