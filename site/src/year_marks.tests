fn labeled_years(years: [Int], label_columns: Int) -> List<Int> {
  labeled_among(marks_of(years), label_columns).map(mark => mark.year).sorted()
}

test labeled_years {
  [], 3                       => []
  [1], 40                     => [1]
  [1, 2, 2], 2                => [2]
  [1, 1, 2, 2], 2             => [1, 2]
  [1, 1, 2, 2], 3             => [1]
  [1, 1, 1, 2, 2, 3], 4       => [1, 3]
  [1, 2, 2, 3, 3, 3, 4, 4], 3 => [1, 3, 4]
}
