test "a season's year ends with the run of months that crosses New Year" {
  expect Season([12, 1, 2]).crossing() == Crossing { first: 12, last: 2 }
  expect Season([1, 6, 10, 11, 12]).crossing() == Crossing { first: 6, last: 1 }
}

test "any other season goes by the calendar" {
  season = Season(each<List<Month>>([6, 7, 8], [11, 12], [1, 2, 11], all_months, []))
  expect season.crossing() is none
}

test "February belongs to the winter that began the December before" {
  winter = Season([12, 1, 2])
  expect winter.year_of(time.Date { year: 2019, month: 12, day: 1 }) == 2019
  expect winter.year_of(time.Date { year: 2020, month: 2, day: 29 }) == 2019
  expect winter.year_of(time.Date { year: 2020, month: 12, day: 1 }) == 2020
}
