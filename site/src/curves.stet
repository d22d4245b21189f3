// The lines of a profile chart. They're drawn through good readings only.
import ./cast { Cast, Variable }
import ./profile { Profile, Span }

pub data Knot { value: F64, depth: Int }

// Returns the value on the straight line between the good readings on either side. It's none above
// the first of them and below the last.
pub fn value_at(profile: Profile, depth: Int) -> F64? {
  at = profile.good.partition_point(reading => reading.depth < depth)
  lower = try profile.good.get(at)
  if lower.depth == depth { return lower.value }
  upper = try profile.good.get(at - 1)
  upper.value
    + (lower.value - upper.value) * F64(depth - upper.depth) / F64(lower.depth - upper.depth)
}

pub fn cast_value(cast: Cast, variable: Variable, depth: Int) -> F64? {
  value_at(try cast.profiles.get(variable), depth)
}

// A cast's line, cut off at the ends of the range.
pub fn trace_of(cast: Cast, variable: Variable, range: Span) -> List<Knot> {
  profile = cast.profiles.get(variable) else return []
  var knots = List<Knot>()
  if value_at(profile, range.top) is some(value) { knots.push(Knot { value, depth: range.top }) }
  for reading in profile.good {
    if range.top < reading.depth < range.bottom {
      knots.push(Knot { value: reading.value, depth: reading.depth })
    }
  }

  if value_at(profile, range.bottom) is some(value) {
    knots.push(Knot { value, depth: range.bottom })
  }

  knots
}

fn median(take values: List<F64>) -> F64? {
  if values.is_empty() { return none }
  values.sort_with((a, b) => a < b)
  (values[(values.size - 1) / 2] + values[values.size / 2]) / 2.0
}

pub fn median_at(casts: [Cast], chosen: [Size], variable: Variable, depth: Int) -> F64? {
  median(chosen.filter_map(index => cast_value(casts[index], variable, depth)))
}

// This visits each cast once, which is much quicker than visiting them all at each depth.
pub fn median_trace(casts: [Cast], chosen: [Size], variable: Variable, range: Span) -> List<Knot> {
  steps = 32
  var levels =
    List.filled_by(steps + 1, step => (range.top + range.size() * step / steps, List<F64>()))
  for index in chosen {
    profile = casts[index].profiles.get(variable) else continue
    for edit level in levels { level.1.push(value_at(profile, level.0) else continue) }
  }

  levels.filter_map(((depth, values)) => median(values).map(value => Knot { value, depth }))
}

// The ends of an axis that shows all of these values, with a margin. They're never equal.
pub fn limits(values: [F64]) -> (F64, F64) {
  var low = values.first() else 0.0
  var high = low
  for value in values { (low, high) = (min(low, value), max(high, value)) }
  margin = max(0.01, 0.05 * (high - low))
  (low - margin, high + margin)
}

pub fn path(knots: [Knot]) -> Text {
  if knots.is_empty() { return "" }
  "M{knots.map(knot => "{knot.value.to_fixed(3)} {knot.depth}").join("L")}"
}
