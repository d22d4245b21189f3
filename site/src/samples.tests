// Small hand-made values that several files' tests share.
import ./profile { Depth, Flag, Profile, Reading, Span }
import ./region { Latitude, Longitude, Position, Region }

pub fn span(top: Depth, bottom: Depth) -> Span { Span { top, bottom } }

// Each reading's value is a tenth of its depth.
pub fn readings_at(depths: [Depth], flag: Flag = :good) -> List<Reading> {
  depths.map(depth => Reading { depth, value: F64(depth) / 10.0, flag })
}

pub fn profile_at(good: [Depth], bad: [Depth] = []) -> Profile {
  Profile(readings_at(good) + readings_at(bad, flag: :bad))
}

// These are hundredths of a degree.
pub fn place(latitude: Int, longitude: Int) -> Position { Position { latitude, longitude } }

pub fn box(west: Longitude, east: Longitude, south: Latitude, north: Latitude) -> Region {
  Region.between(west, east, south, north) else panic("south has to be below north")
}
