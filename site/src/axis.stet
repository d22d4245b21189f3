// Round numbers for a chart's axis.

// Returns the multiples of a round step that lie between the limits. There are at most `most` + 1.
pub fn ticks(low: F64, high: F64, most: Int) -> List<F64> {
  require low < high

  least_step = (high - low) / F64(most)
  power = 10.0.pow(least_step.log10().floor())
  step = power * ([1.0, 2.0, 5.0].first_where(it => it * power >= least_step) else 10.0)
  first = (low / step).ceil().to_int_clamped()
  last = (high / step).floor().to_int_clamped()
  List.filled_by(last - first + 1, i => (F64(first + i) * step).round_to(6))
}

expect ticks(100.0, 900.0, 5) == [200.0, 400.0, 600.0, 800.0]
expect ticks(33.95, 34.42, 5) == [34.0, 34.1, 34.2, 34.3, 34.4]
expect ticks(-1.8, 2.1, 4) == [-1.0, 0.0, 1.0, 2.0]
