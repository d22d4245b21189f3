import ./samples { years_of }

test "both ends are included, and an empty one sets no limit" {
  years = [1899, 2020, 2021, 2024, 2025, 2101]
  expect years.filter(year => years_of(2021, 2024).has(year)) == [2021, 2024]
  expect years.filter(year => years_of(2021, 2021).has(year)) == [2021]
  expect years.filter(year => years_of(2021, none).has(year)) == [2021, 2024, 2025, 2101]
  expect years.filter(year => years_of(none, 2021).has(year)) == [1899, 2020, 2021]
  expect years.all(year => all_years.has(year))
}

expect Period.between(2022, 2021) is none
