// A pair of ends that she types, such as a top and a bottom depth, or a south and a north edge.

pub data Ends { low: Int, high: Int } where low < high

// An end that's typed past the other takes it along, so that they can be typed in either order.
// They stay as far apart as there's room for up to `most`, and always at least 1 apart.
pub fn Ends.with_low(self, low: Int, most: Int) -> Ends {
  high = if low < @high { @high } else { min(most, low + @high - @low) }
  Ends { low: min(low, high - 1), high }
}

pub fn Ends.with_high(self, high: Int, least: Int) -> Ends {
  @mirrored().with_low(-high, -least).mirrored()
}

fn Ends.mirrored(self) -> Ends { Ends { low: -@high, high: -@low } }
