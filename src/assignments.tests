import ./samples { at, clinic, hill, market, school, valley_links }

fn known_valley() -> Assignments {
  var all = Assignments(valley_links())
  for link, mhz in [5180, 5200, 5220, 5180] { all.observe(link, at(mhz)) }
  all
}

test "a moving link keeps its neighbors off both of its channels" {
  var all = known_valley()
  expect all.reserve(market, at(5200), at(5240))
  expect not all.reserve(school, at(5220), at(each(5200, 5240, 5250)))

  was_kept = each(true, false)
  all.finish(market, was_kept)
  expect all.reserve(school, at(5220), at(5200)) == was_kept
  expect all.reserve(clinic, at(5180), at(5240)) == not was_kept
}

test "links on different masts may share a channel" {
  var all = known_valley()
  expect all.reserve(clinic, at(5180), at(5220))
}

test "a link that has never answered blocks its neighbors, and nobody else" {
  var all = Assignments(valley_links())
  all.observe(market, at(5200))
  all.observe(clinic, at(5180))
  expect not all.reserve(market, at(5200), at(5260))
  expect all.reserve(clinic, at(5180), at(5260))
}

test "a step goes stale if its link has left, or a neighbor has taken the channel" {
  var all = known_valley()
  expect all.can_reserve(market, at(5200), at(5240))
  all.observe(each(market, school), at(5240))
  expect not all.can_reserve(market, at(5200), at(5240))
}
