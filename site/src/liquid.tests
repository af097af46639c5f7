// The claims about spikes and boats take `sites` as given, so a gap in it would get past them.
test "the sites leave no gap in the liquid" {
  y = 25 * each(-36..=36)
  nearby = sites.filter(site => (site.y - y).abs() <= 33)
  for x in -900..=900 by 25 {
    if x * x + y * y > 900 * 900 { continue }
    expect nearby.any(site => site.is_within(33, Point(x, y)))
  }
}

test "every site is in the dish, and they run from back to front" {
  expect sites.all(site => site.is_in_dish())
  for i in 1..sites.size {
    expect (sites[i - 1].y, sites[i - 1].x) < (sites[i].y, sites[i].x)
  }
}
