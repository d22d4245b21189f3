// The water is split into bands of depth, and each has its own limit on gaps.
import ./profile { Depth, Span }

pub const largest_limit = 11_000
pub const most_splits = 3
pub const deepest_split = 1999

const sea_floor: Depth = 11_000

// A band's limit is the widest gap that it allows, in meters.
pub type Limit = Int where 1 <= it <= largest_limit
pub type Split = Int where 1 <= it <= deepest_split

pub type Refusal = too_many | already_there

// Bands and splits are numbered from the surface down, so a split has the number of the band above.
pub type Bands { pub readonly splits: List<Split>, pub readonly limits: List<Limit> }
  claim @splits.size <= most_splits and @limits.size == @splits.size + 1
  claim every lower in 0..@splits.size {
    every upper in 0..lower { @splits[upper] < @splits[lower] }
  }

pub fn Bands.new(limit: Limit) -> Bands {
  claim result.splits.is_empty() and result.limits[0] == limit

  Bands { splits: [], limits: [limit] }
}

pub fn Bands.is_split(self) -> Bool { not @splits.is_empty() }

pub fn Bands.top(self, band: Int) -> Depth {
  if band == 0 { 0 } else { @splits[band - 1] }
}

pub fn Bands.bottom(self, band: Int) -> Depth {
  if band == @splits.size { sea_floor } else { @splits[band] }
}

// The band that has the meter of water below this depth.
pub spec fn Bands.band_at(self, depth: Int) -> Int {
  claim 0 <= result < @limits.size
  claim every band in 0..@limits.size {
    if 0 <= depth < sea_floor { (band == result) == (@top(band) <= depth < @bottom(band)) }
  }

  @splits.find_where(split => depth < split) else @splits.size
}

pub spec fn Bands.limit_at(self, depth: Int) -> Limit { @limits[@band_at(depth)] }

// Returns the part of the span that's in the band, or none if they only touch, or don't meet.
pub fn Bands.part_of(self, span: Span, band: Int) -> Span? {
  require 0 <= band < @limits.size
  claim every depth: Int {
    is_in_part = result is some(part) and part.top <= depth < part.bottom
    is_in_part == (span.top <= depth < span.bottom and @band_at(depth) == band)
  }

  (top, bottom) = (max(span.top, @top(band)), min(span.bottom, @bottom(band)))
  if top < bottom { Span { top, bottom } } else { none }
}

// Returns the smallest limit of the bands that the span reaches into.
pub fn Bands.limit_across(self, span: Span) -> Limit {
  claim every depth in span.top..span.bottom { result <= @limit_at(depth) }
  claim any depth in span.top..span.bottom { result == @limit_at(depth) }

  var least: Limit = largest_limit
  for band, limit in @limits {
    invariant every depth in span.top..span.bottom {
      if @band_at(depth) < band { least <= @limit_at(depth) }
    }

    invariant least == largest_limit
      or any depth in span.top..span.bottom { least == @limit_at(depth) }

    prove if @part_of(span, band) is some(part) { @limit_at(part.top) == limit }
    if @part_of(span, band) is not none { least = min(least, limit) }
  }

  least
}

pub fn Bands.set_limit(edit self, band: Int, limit: Limit) {
  require 0 <= band < @limits.size
  claim @splits == old @splits
  claim every other in 0..@limits.size {
    @limits[other] == if other == band { limit } else { (old @limits)[other] }
  }

  @limits[band] = limit
}

pub fn Bands.add_split(edit self, depth: Split) {
  claim fails == ((old @splits).size == most_splits or (old @splits).has(depth))
  claim if fails { identical(self, old self) }
  claim if succeeds {
    every split: Split {
      @splits.has(split) == (split == depth or (old @splits).has(split))
    }
  }

  // Both halves start with the limit that the band had.
  claim every meter: Int { @limit_at(meter) == (old self).limit_at(meter) }

  if @splits.size == most_splits { fail Refusal.too_many }
  if @splits.has(depth) { fail Refusal.already_there }
  band = @splits.find_where(split => depth < split) else @splits.size
  @splits.insert(band, depth)
  @limits.insert(band, @limits[band])
}

// Returns the shallowest and deepest places that the split can be moved to.
pub fn Bands.room_for(self, split: Int) -> (Int, Int) {
  (@top(split) + 1, min(@bottom(split + 1) - 1, deepest_split))
}

pub fn Bands.move_split(edit self, split: Int, depth: Split) {
  require 0 <= split < @splits.size and @top(split) < depth < @bottom(split + 1)
  claim @limits == old @limits
  claim every other in 0..@splits.size {
    @splits[other] == if other == split { depth } else { (old @splits)[other] }
  }

  @splits[split] = depth
}

pub fn Bands.remove_split(edit self, split: Int) {
  require 0 <= split < @splits.size
  spec before = old self
  claim every depth: Split {
    @splits.has(depth) == (before.splits.has(depth) and depth != before.splits[split])
  }

  // The joined band has the smaller of the two limits, and the others keep theirs.
  spec smaller = min(before.limits[split], before.limits[split + 1])
  claim every meter in 0..sea_floor {
    is_joined = before.top(split) <= meter < before.bottom(split + 1)
    @limit_at(meter) == if is_joined { smaller } else { before.limit_at(meter) }
  }

  _ = @splits.remove(split)
  lower_limit = @limits.remove(split + 1)
  @limits[split] = min(@limits[split], lower_limit)
}
