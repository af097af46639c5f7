const bead = Box { x: 0.0, y: 0.0, width: 100.0, height: 100.0 }

fn tag_at(x: F64, y: F64) -> Box { Box { x, y, width: 200.0, height: 80.0 } }

test "a tag only moves if it's in the way, and then no further than it has to" {
  tags = arrange([tag_at(0.0, 65.0), tag_at(400.0, 0.0)], [bead], [])
  expect tags == [tag_at(0.0, 95.0), tag_at(400.0, 0.0)]
}

test "a tag that makes way keeps off the boats and the other tags" {
  (below, boat) = (tag_at(0.0, 150.0), tag_at(0.0, -100.0))
  tags = arrange([tag_at(0.0, 65.0), below], [bead], [boat])
  expect tags[1] == below and [bead, boat, below].all(other => not other.overlaps(tags[0]))
}

test "with no room at all, a tag covers a boat and not a bead" {
  everywhere = Box { x: 0.0, y: 0.0, width: 4000.0, height: 4000.0 }
  expect arrange([tag_at(0.0, 65.0)], [bead], [everywhere]) == [tag_at(0.0, 95.0)]
}

type Place = (i8, i8)

test "wherever four beads are, no tag is left on one" (spots: [Place; 4], homes: List<Place>) {
  beads = spots.map(((x, y)) => Box { ..bead, x: 2.0 * F64(x), y: 2.0 * F64(y) })
  for tag in arrange(homes.map(((x, y)) => tag_at(2.0 * F64(x), 2.0 * F64(y))), beads, []) {
    expect tag.is_in_picture() and beads.all(other => not other.overlaps(tag))
  }
}

test "wherever six beads are, none is left under a tag of a small phone's size" (
  spots: [Place; 6],
  home: Place,
) {
  beads = spots.map(((x, y)) => Box { ..bead, x: 7.0 * F64(x), y: 6.0 * F64(y) })
  wide = Box { x: 7.0 * F64(home.0), y: 6.0 * F64(home.1), width: 480.0, height: 100.0 }
  tag = arrange([wide], beads, [])[0]
  expect tag.is_in_picture() and beads.all(other => not other.overlaps(tag))
}

test "a tag gets past a whole column of beads at the dish's edge" {
  beads = List.filled_by(6, i => Box { ..bead, x: -700.0, y: 190.0 * F64(i) - 475.0 })
  tag = arrange([Box { x: -880.0, y: 0.0, width: 480.0, height: 100.0 }], beads, [])[0]
  expect tag.is_in_picture() and beads.all(other => not other.overlaps(tag))
}
