// Where a cast's record lets a search down. This explains a verdict, and doesn't decide it.
import ./cast { Cast, Variable }
import ./profile { Depth, Profile, Span }
import ./search { Search }
import ./wording

pub type Fault = no_good_readings | starts_at(Depth) | stops_at(Depth) | skips(Span) | gap(Span)

// `span` is the part of the depth range that the fault leaves uncovered.
pub data Hole { variable: Variable, fault: Fault, span: Span }

pub fn Hole.is_gap(self) -> Bool { @fault is :gap(_) }

pub fn holes_in(cast: Cast, asked: Search) -> List<Hole> {
  var holes = List<Hole>()
  for variable in asked.variables {
    faults =
      faults_in(cast.profiles.get(variable) else Profile([]), asked.range, asked.bands.limits[0])
    for fault in faults {
      holes.push(Hole { variable, fault, span: fault.part_of(asked.range) })
    }
  }

  holes
}

fn faults_in(profile: Profile, range: Span, max_gap: Int) -> List<Fault> {
  good = profile.good
  if good.is_empty() { return [:no_good_readings] }
  (first, last) = (good[0].depth, good[good.size - 1].depth)
  var faults = List<Fault>()
  if first > range.top { faults.push(:starts_at(first)) }
  if last < range.bottom { faults.push(:stops_at(last)) }
  for i in 1..good.size {
    (top, bottom) = (good[i - 1].depth, good[i].depth)
    if top < range.top and bottom > range.bottom {
      faults.push(:skips(Span { top, bottom }))
    } else if bottom - top > max_gap and top < range.bottom and bottom > range.top {
      faults.push(:gap(Span { top, bottom }))
    }
  }

  faults
}

fn Fault.part_of(self, range: Span) -> Span {
  match self {
    :no_good_readings | :skips(_) => range
    :starts_at(first) => Span { ..range, bottom: min(first, range.bottom) }
    :stops_at(last) => Span { ..range, top: max(last, range.top) }
    :gap(gap) => Span { top: max(gap.top, range.top), bottom: min(gap.bottom, range.bottom) }
  }
}

// No limit on gaps would mend a missing end or a skipped range, so those are worse than any gap.
fn Fault.severity(self) -> Int {
  if self is :gap(gap) { gap.size() } else { Int.max_value() }
}

// Gives the worst of a cast's faults in a sentence, or its widest gap if it has none.
pub fn explain(cast: Cast, asked: Search) -> Text {
  worst = holes_in(cast, asked).max_by(hole => hole.fault.severity()) else {
    gap = asked.worst_gap(cast) else panic("a cast with no holes reaches both ends")
    return "Its widest gap is {wording.meters(gap.width)}."
  }

  name = worst.variable.name
  match worst.fault {
    :no_good_readings => "It has no good {name} readings."
    :starts_at(depth) => "Good {name} readings only start at {wording.meters(depth)}."
    :stops_at(depth) => "Good {name} readings stop at {wording.meters(depth)}."
    :skips(gap) => "Good {name} readings skip your depths, from {wording.meters(gap.top)} to {wording.meters(gap.bottom)}."
    :gap(gap) =>
      "{worst.variable.label} has a gap of {wording.meters(gap.size())}, at {wording.depths(gap)}."
  }
}
