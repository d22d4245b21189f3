test "a seed always gives the same casts" {
  expect make_casts(7, 40) == make_casts(7, 40)
  expect make_casts(7, 40) != make_casts(8, 40)
}

test "casts have names of their own, are in order of date, and read no deeper than they went" {
  (casts, count) = if each(true, false) { (catalog(), 6000) } else { (make_casts(7, 400), 400) }
  expect Set.of(casts.map(cast => cast.name)).size == count
  for i in 1..casts.size { expect casts[i - 1].date <= casts[i].date }
  for cast in casts {
    for _, profile in cast.profiles {
      expect (profile.good + profile.flagged).all(reading => reading.depth <= cast.lowered_to)
    }
  }
}

test "good readings are ones that seawater could give" {
  (variable, low, high) = each(
    (Variable.oxygen, 0.0, 400.0),
    (Variable.temperature, -2.0, 33.0),
    (Variable.salinity, 31.0, 38.0),
    (Variable.nitrate, 0.0, 50.0),
  )
  for cast in make_casts(7, 400) {
    profile = cast.profiles.get(variable) else continue
    expect profile.good.all(reading => low <= reading.value <= high)
  }
}
