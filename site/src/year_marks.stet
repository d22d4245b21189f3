// Where each year begins on a page of stripes, and which years have room for a label.

// `column` is that of the year's first stripe, counting from 0.
pub data YearMark { year: Int, column: Int, stripe_count: Int }

// `years` has the year of each stripe on the page.
pub fn marks_of(years: [Int]) -> List<YearMark> {
  claim every year in years {
    any mark in result { mark.year == year }
  }

  claim every mark in result {
    years.find(mark.year) == mark.column and mark.stripe_count == years.count(it => it == mark.year)
  }

  var marks = List<YearMark>()
  for column, year in years {
    if years.find(year) != column { continue }
    marks.push(YearMark { year, column, stripe_count: years.count(it => it == year) })
  }

  marks
}

// Returns the marks that get a label, if a label needs `label_columns` to itself.
pub fn labeled_among(marks: [YearMark], label_columns: Int) -> List<YearMark> {
  claim every labeled in result { marks.has(labeled) }

  // No two labels overlap.
  claim every later in 0..result.size {
    every earlier in 0..later {
      (result[earlier].column - result[later].column).abs() >= label_columns
    }
  }

  claim every mark in marks { result.has(mark) or gives_way(mark, result, label_columns) }

  by_size = marks.sorted_by(it => -it.stripe_count)
  var labeled = List<YearMark>()
  for at, mark in by_size {
    invariant every seen in by_size[..at] {
      labeled.has(seen) or gives_way(seen, labeled, label_columns)
    }

    invariant every earlier in labeled { by_size[..at].has(earlier) }

    if labeled.all(it => (it.column - mark.column).abs() >= label_columns) { labeled.push(mark) }
  }

  labeled
}

// A year only gives up its label to one that's in the way and has at least as many stripes.
spec fn gives_way(mark: YearMark, labeled: [YearMark], label_columns: Int) -> Bool {
  any other in labeled {
    (other.column - mark.column).abs() < label_columns and other.stripe_count >= mark.stripe_count
  }
}
