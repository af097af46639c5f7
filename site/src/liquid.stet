// The magnetic liquid, which bristles wherever the field is strong enough.
import ./dish { Point }
import ./field { Current, Piece, Strength, strength_at, summed_strength }
import ./wire { Wire }

// The liquid stays flat up to this strength.
pub const calm_limit: Strength = 60

// Spikes repel each other, so they stand on a honeycomb with this much between neighbors.
pub const spacing = 56
const row_spacing = 48

// Every place where a spike can stand, from the far edge of the dish to the near one.
pub const sites: List<Point> = honeycomb()

fn honeycomb() -> List<Point> {
  rows = dish.radius / row_spacing
  var found = List<Point>()
  for row in -rows..=rows {
    for column in -rows..=rows {
      site = Point(column * spacing + row.floor_mod(2) * spacing / 2, row * row_spacing)
      if site.is_within(dish.radius - spacing / 2, dish.middle) { found.push(site) }
    }
  }

  found
}

// How far the field at a site is past the calm limit, which sets the size of its spike.
fn spike_at(pieces: [Piece], current: Current, site: Point) -> Int {
  max(strength_at(pieces, current, site) - calm_limit, 0)
}

// The size of the spike at each of the sites, which is 0 where the liquid is calm.
export fn spikes(pieces: [Piece], current: Current) -> List<Int> {
  claim result.size == sites.size
  claim every i in 0..sites.size {
    result[i] == max(summed_strength(pieces, current, sites[i]) - calm_limit, 0)
  }

  sites.map(site => spike_at(pieces, current, site))
}

pub proof fn reversal_keeps_spikes(pieces: [Piece]) {
  claim spikes(pieces, :forward) == spikes(pieces, :backward)

  prove every site in sites {
    summed_strength(pieces, :forward, site) == summed_strength(pieces, :backward, site)
  } by {
    field.reversal_keeps_strength(pieces, site)
  }
}

test "a ridge of spikes follows one strand, and sinks when the wire doubles back" {
  out = Wire.through([Point(-160, -900)], 9000) else panic("the wire fits")
  expect spike_at(out.pieces, :forward, Point(-160, 0)) == 39
  expect spike_at(out.pieces, :forward, Point(0, 0)) == 0

  back = Wire.through([Point(-160, -900), dish.first_terminal], 9000) else panic("the wire fits")
  expect spikes(back.pieces, :forward).all(spike => spike == 0)
}
