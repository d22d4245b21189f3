// The readings that one cast took of one variable, and how well they cover a range of depths.
import ./bands { Bands }

// Depths are in whole meters, and the deepest trench is just under 11 km.
pub type Depth = Int where 0 <= it <= 11_000

// A stretch of the water column, with both of its ends.
pub data Span { top: Depth, bottom: Depth } where top < bottom

pub fn Span.size(self) -> Int { @bottom - @top }

pub fn Span.has(self, depth: Int) -> Bool { @top <= depth <= @bottom }

// What the quality checks made of a reading. Only a good one has passed them.
pub type Flag = good | suspect | bad | unchecked

pub data Reading { depth: Depth, value: F64, flag: Flag }

// The readings are split once, here, so that no other code has to remember to look at a flag.
pub type Profile { pub readonly good: List<Reading>, pub readonly flagged: List<Reading> }
  claim every reading in @good { reading.flag == :good }
  claim every lower in 0..@good.size {
    every upper in 0..lower { @good[upper].depth <= @good[lower].depth }
  }

// The readings may come in any order.
pub fn Profile.new(readings: [Reading]) -> Profile {
  claim is_permutation(result.good, readings.filter(reading => reading.flag == :good))
  claim is_permutation(result.flagged, readings.filter(reading => reading.flag != :good))

  var good = readings.filter(reading => reading.flag == :good)
  good.sort_by(reading => reading.depth)
  Profile { good, flagged: readings.filter(reading => reading.flag != :good) }
}

// The meter of water below this depth lies between two good readings that are close enough.
pub spec fn Profile.bridges(self, depth: Int, max_gap: Int) -> Bool {
  any upper in @good {
    any lower in @good {
      upper.depth <= depth < lower.depth and lower.depth - upper.depth <= max_gap
    }
  }
}

// This is what it means to cover a range: it has a good reading, and every meter of it is bridged
// within that meter's limit.
pub spec fn Profile.covers(self, range: Span, bands: Bands) -> Bool {
  is_sampled = any reading in @good { range.top <= reading.depth <= range.bottom }
  is_sampled and every depth in range.top..range.bottom { @bridges(depth, bands.limit_at(depth)) }
}

// The good readings reach both ends of the range, and don't skip it altogether.
pub fn Profile.spans(self, range: Span) -> Bool {
  claim every bands: Bands {
    if @covers(range, bands) { result }
  }

  @good.any(reading => range.has(reading.depth)) and @reaches_ends_of(range)
}

fn Profile.reaches_ends_of(self, range: Span) -> Bool {
  @good.first() is some(first)
    and first.depth <= range.top
    and @good[@good.size - 1].depth >= range.bottom
}

// Returns the widest gap between good readings that reaches into the range, or none if they don't
// reach both of its ends. A gap that straddles an end counts in full, since a value at that end
// would be interpolated across all of it.
pub fn Profile.widest_gap(self, range: Span) -> Depth? {
  claim every max_gap: Int {
    is_bridged = every depth in range.top..range.bottom { @bridges(depth, max_gap) }
    is_bridged == (result is some(gap) and gap <= max_gap)
  }

  if not @reaches_ends_of(range) { return none }
  var widest: Depth = 0
  for i in 1..@good.size {
    invariant every max_gap: Int {
      if every depth in range.top..range.bottom { @bridges(depth, max_gap) } { widest <= max_gap }
    }

    invariant every depth in range.top..min(@good[i - 1].depth, range.bottom) {
      @bridges(depth, widest)
    }

    (upper, lower) = (@good[i - 1].depth, @good[i].depth)
    if upper < range.bottom and lower > range.top { widest = max(widest, lower - upper) }
  }

  widest
}

pub fn Profile.count_good(self, range: Span) -> Int {
  @good.count(reading => range.has(reading.depth))
}

// Returns the good readings in the range. If none is exactly on an end, the nearest one beyond that
// end comes too, so the excerpt covers the range as well as the whole profile does.
pub fn Profile.excerpt(self, range: Span) -> Profile {
  claim every bands: Bands {
    if @covers(range, bands) { result.covers(range, bands) }
  }

  claim every reading in @good {
    if range.has(reading.depth) {
      any kept in result.good { identical(kept, reading) }
    }
  }

  claim every kept in result.good {
    any reading in @good { identical(kept, reading) }
  }

  // None comes twice, which would double its weight in her analysis.
  claim every depth: Int {
    result.good.count(kept => kept.depth == depth) <= @good.count(reading => reading.depth == depth)
  }

  // A reading from beyond an end only comes if there's none nearer to that end.
  claim every kept in result.good {
    every other in @good {
      not (kept.depth < other.depth <= range.top or range.bottom <= other.depth < kept.depth)
    }
  }

  top = @good.last_where(reading => reading.depth <= range.top)?.depth else range.top
  bottom = @good.first_where(reading => reading.depth >= range.bottom)?.depth else range.bottom
  Profile { good: @good.filter(reading => top <= reading.depth <= bottom), flagged: [] }
}
