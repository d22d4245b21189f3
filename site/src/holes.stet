// Where a cast's record lets a search down. This explains a verdict, and doesn't decide it.
import ./bands { Bands, Limit }
import ./cast { Cast, Variable }
import ./profile { Depth, Profile, Span }
import ./search { Search }
import ./share { Share }
import ./wording

pub type Fault =
  | no_good_readings
  | starts_at(Depth)
  | stops_at(Depth)
  | skips(Span)
  | gap(Span, limit: Limit)

// `span` is the part of the depth range that the fault leaves uncovered.
pub data Hole { variable: Variable, fault: Fault, span: Span }

pub fn Hole.is_gap(self) -> Bool { @fault is :gap(_, _) }

pub fn holes_in(cast: Cast, asked: Search) -> List<Hole> {
  var holes = List<Hole>()
  for variable in asked.variables {
    faults = faults_in(cast.profiles.get(variable) else Profile([]), asked.range, asked.bands)
    for fault in faults {
      holes.push(Hole { variable, fault, span: fault.part_of(asked.range) })
    }
  }

  holes
}

fn faults_in(profile: Profile, range: Span, bands: Bands) -> List<Fault> {
  good = profile.good
  if good.is_empty() { return [:no_good_readings] }
  (first, last) = (good[0].depth, good[good.size - 1].depth)
  var faults = List<Fault>()
  if first > range.top { faults.push(:starts_at(first)) }
  if last < range.bottom { faults.push(:stops_at(last)) }
  for i in 1..good.size {
    (top, bottom) = (good[i - 1].depth, good[i].depth)
    if top < range.top and bottom > range.bottom {
      faults.push(:skips(Span { top, bottom }))
    } else if top < bottom and top < range.bottom and bottom > range.top {
      limit =
        bands.limit_across(Span { top: max(top, range.top), bottom: min(bottom, range.bottom) })
      if bottom - top > limit { faults.push(:gap(Span { top, bottom }, limit)) }
    }
  }

  faults
}

fn Fault.part_of(self, range: Span) -> Span {
  match self {
    :no_good_readings | :skips(_) => range
    :starts_at(first) => Span { ..range, bottom: min(first, range.bottom) }
    :stops_at(last) => Span { ..range, top: max(last, range.top) }
    :gap(gap, _) => Span { top: max(gap.top, range.top), bottom: min(gap.bottom, range.bottom) }
  }
}

fn Hole.share(self) -> Share? {
  if @fault is :gap(gap, limit) { Share { width: gap.size(), limit } } else { none }
}

// Gives the worst of a cast's faults in a sentence, or its worst gap if it has none.
pub fn explain(cast: Cast, asked: Search) -> Text {
  (worst_gap, is_split) = (asked.worst_gap(cast), asked.bands.is_split())

  // A cast that misses an end or skips the range has no worst gap, so this finds that fault.
  worst = holes_in(cast, asked).first_where(hole => hole.share() == worst_gap) else {
    gap = worst_gap else panic("a cast with no holes reaches both ends")
    return "Its {if is_split { "worst" } else { "widest" }} gap is {wording.gap(gap, asked.bands)}."
  }

  name = worst.variable.name
  match worst.fault {
    :no_good_readings => "It has no good {name} readings."
    :starts_at(depth) => "Good {name} readings only start at {wording.meters(depth)}."
    :stops_at(depth) => "Good {name} readings stop at {wording.meters(depth)}."
    :skips(gap) => "Good {name} readings skip your depths, from {wording.meters(gap.top)} to {wording.meters(gap.bottom)}."
    :gap(gap, limit) => {
      against = if is_split { ", against a limit of {wording.meters(limit)}" } else { "" }
      "{worst.variable.label} has a gap of {wording.meters(gap.size())}, at {wording.depths(gap)}{against}."
    }
  }
}
