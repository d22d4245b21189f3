import ./samples { profile_at, readings_at, span }

test "readings exactly on the ends reach them" {
  expect profile_at([100, 140, 200]).widest_gap(span(100, 200)) == 60
}

test "readings that miss either end by a meter don't" {
  expect profile_at([101, 140, 200]).widest_gap(span(100, 200)) is none
  expect profile_at([100, 140, 199]).widest_gap(span(100, 200)) is none
  expect profile_at([]).widest_gap(span(100, 200)) is none
}

test "a gap outside the range is ignored, and one across an end counts in full" {
  expect profile_at([0, 100, 150, 200, 900]).widest_gap(span(100, 200)) == 50
  expect profile_at([0, 101, 150, 200]).widest_gap(span(100, 200)) == 101
  expect profile_at([100, 150, 199, 900]).widest_gap(span(100, 200)) == 701
}

test "a reading that didn't pass neither fills a gap nor reaches an end" {
  flag = each(Flag.suspect, Flag.bad, Flag.unchecked)
  profile = Profile(readings_at([100, 200]) + readings_at([150, 300], flag: flag))
  expect profile.widest_gap(span(100, 200)) == 100
  expect profile.widest_gap(span(100, 300)) is none
  expect profile.count_good(span(100, 300)) == 2
}

test "readings may be out of order, or share a depth" {
  expect profile_at([200, 130, 100, 130]).widest_gap(span(100, 200)) == 70
}
