// A gap between good readings, as a share of the limit that it has to meet.
import ./bands { Limit }
import ./profile { Depth }

pub data Share { width: Depth, limit: Limit }

pub fn Share.breaks_limit(self) -> Bool { @width > @limit }

// Multiplying across compares the two fractions exactly.
pub fn Share.is_below(self, other: Share) -> Bool { @width * other.limit < other.width * @limit }

// The larger share is worse, and of two equal shares, the wider gap is.
pub fn Share.is_worse_than(self, other: Share) -> Bool {
  other.is_below(self) or (not @is_below(other) and @width > other.width)
}

// The numbers are so small that equal shares round alike, and unequal ones keep their order.
pub fn Share.fraction(self) -> F64 { F64(@width) / F64(@limit) }
