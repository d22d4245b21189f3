// Small hand-made values that several files' tests share.
import time
import ./bands { Bands, Limit, Split }
import ./cast { Cast, Variable }
import ./period { Period, Year }
import ./profile { Depth, Flag, Profile, Reading, Span }
import ./region { Latitude, Longitude, Position, Region }
import ./search { Search }
import ./season { Season }
import ./share { Share }

pub fn span(top: Depth, bottom: Depth) -> Span { Span { top, bottom } }

pub fn share(width: Depth, limit: Limit) -> Share { Share { width, limit } }

// There's one more limit than there are splits.
pub fn banded(splits: [Split], limits: [Limit]) -> Bands {
  var bands = Bands(limits[0])
  for split in splits {
    bands.add_split(split) catch _ { panic("the splits are too many, or alike") }
  }

  for band, limit in limits { bands.set_limit(band, limit) }
  bands
}

// Each reading's value is a tenth of its depth.
pub fn readings_at(depths: [Depth], flag: Flag = :good) -> List<Reading> {
  depths.map(depth => Reading { depth, value: F64(depth) / 10.0, flag })
}

pub fn profile_at(good: [Depth], bad: [Depth] = []) -> Profile {
  Profile(readings_at(good) + readings_at(bad, flag: :bad))
}

// These are hundredths of a degree.
pub fn place(latitude: Int, longitude: Int) -> Position { Position { latitude, longitude } }

pub fn box(west: Longitude, east: Longitude, south: Latitude, north: Latitude) -> Region {
  Region.between(west, east, south, north) else panic("south has to be below north")
}

pub fn years_of(first: Year?, last: Year?) -> Period {
  Period.between(first, last) else panic("the first year is after the last")
}

// Winter oxygen from 100 to 200 m, on both sides of the date line.
pub fn winter_search() -> Search {
  Search {
    region: box(170, -170, 0, 10),
    season: Season([12, 1, 2]),
    variables: [:oxygen],
    range: span(100, 200),
    bands: Bands(50),
  }
}

// With no arguments, this only just qualifies for the winter search.
pub fn sample_cast(
  name: Str = "A",
  latitude: Int = 500,
  longitude: Int = 17_500,
  date: Str = "2020-01-15",
  oxygen: List<Depth> = [100, 150, 200],
  bad: List<Depth> = [],
  lowered_to: Depth = 1000,
) -> Cast {
  var profiles = Map<Variable, Profile>()
  profiles[:oxygen] = profile_at(oxygen, bad: bad)
  Cast {
    name,
    ship: "Petrel",
    position: place(latitude, longitude),
    date: time.Date.parse(date) else panic("that isn't a date"),
    lowered_to,
    profiles,
  }
}
