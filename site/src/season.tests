test "a season's year begins after the run of months that crosses New Year" {
  expect Season([12, 1, 2]).year_start() == 3 and Season([12, 1, 2]).first_month() == 12
  in_pieces = Season([1, 6, 10, 11, 12])
  expect in_pieces.year_start() == 2 and in_pieces.first_month() == 6
}

test "any other season goes by the calendar" {
  season = Season(each<List<Month>>([6, 7, 8], [11, 12], [1, 2, 11], all_months, []))
  expect season.year_start() == 1 and season.first_month() is none
}

test "February belongs to the winter that began the December before" {
  expect year_from(3, 2019, 12) == 2019
  expect year_from(3, 2020, 2) == 2019
  expect year_from(3, 2020, 12) == 2020
}
