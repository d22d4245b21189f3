test "a season's year begins with the run of months that crosses New Year" {
  expect Season([12, 1, 2]).year_start() == 12
  expect Season([1, 6, 10, 11, 12]).year_start() == 10
}

test "any other season goes by the calendar" {
  expect Season([6, 7, 8]).year_start() == 1
  expect Season([11, 12]).year_start() == 1
  expect Season([1, 2, 11]).year_start() == 1
  expect Season(all_months).year_start() == 1
  expect Season([]).year_start() == 1
}

test "February belongs to the winter that began the December before" {
  expect year_from(12, 2019, 12) == 2019
  expect year_from(12, 2020, 2) == 2019
  expect year_from(12, 2020, 12) == 2020
}
