// Makes up research cruises, with the faults that real ones have. A seed always gives the same
// casts.
import math { tau }
import random { Rng }
import time
import ./cast { Cast, Variable }
import ./land { Point, is_ashore }
import ./profile { Depth, Flag, Profile, Reading }
import ./region { Position }
import ./water { Water }

pub const deepest: Depth = 2000
pub const catalog_size = 6000

const ships: List<Text> = [
  "Albatross", "Fulmar", "Gannet", "Kittiwake", "Petrel", "Shearwater", "Skua", "Tern",
]

// Ships keep going back to the same waters. `spread` is in degrees of latitude.
data Ground { east: F64, north: F64, spread: F64, weight: F64 }

const grounds: List<Ground> = [
  Ground { east: 180.0, north: 41.0, spread: 6.5, weight: 7.0 },
  Ground { east: -160.0, north: 0.0, spread: 26.0, weight: 4.0 },
  Ground { east: -95.0, north: -5.0, spread: 8.0, weight: 1.5 },
  Ground { east: -40.0, north: 56.0, spread: 5.0, weight: 3.0 },
  Ground { east: -28.0, north: 0.0, spread: 24.0, weight: 4.0 },
  Ground { east: 64.0, north: 14.0, spread: 4.0, weight: 2.5 },
  Ground { east: 80.0, north: -25.0, spread: 14.0, weight: 2.0 },
  Ground { east: -50.0, north: -57.0, spread: 8.0, weight: 1.5 },
  Ground { east: 25.0, north: -55.0, spread: 9.0, weight: 1.0 },
  Ground { east: 170.0, north: -59.0, spread: 9.0, weight: 2.0 },
]

// `spacing` stretches the distance between readings, and `trouble` is the chance of each fault.
data Cruise {
  number: Int,
  ship: Text,
  variables: List<Variable>,
  target: Depth,
  spacing: F64,
  trouble: F64,
}

// The page's catalog. Its seed is the year in which the Challenger sailed.
pub fn catalog() -> List<Cast> { make_casts(1872, catalog_size) }

// The casts are in order of date.
pub fn make_casts(seed: Int, count: Size) -> List<Cast> {
  var rng = random.new(seed), casts = List<Cast>(), number = 100
  while casts.size < count {
    number += 1
    cruise = plan_cruise(edit rng, number)
    casts.append(sail(edit rng, cruise))
  }

  casts.truncate(count)
  casts.sort_by(cast => cast.date)
  casts
}

fn plan_cruise(edit rng: Rng, number: Int) -> Cruise {
  var variables: List<Variable> = [:temperature, :salinity]
  if rng.chance(0.85) { variables.push(:oxygen) }
  if rng.chance(0.5) { variables.push(:nitrate) }
  targets: List<Depth> = [500, 1000, 1000, 1200, 1500, deepest, deepest]
  Cruise {
    number,
    ship: ships[rng.below(ships.size)],
    variables,
    target: targets[rng.below(targets.size)],
    spacing: 0.8 + 1.1 * rng.float(),
    trouble: 0.04 + 0.3 * rng.float() * rng.float(),
  }
}

// The ship works a line of stations, one a day, until it's done or it meets land or ice.
fn sail(edit rng: Rng, cruise: Cruise) -> List<Cast> {
  var point = first_station(edit rng), heading = tau * F64(rng.below(8)) / 8.0 + 0.15 * rng.normal()
  departure = time.Date.of(rng.between(2014, 2025), rng.between(1, 12), rng.between(1, 28))
    else panic("every month has 28 days")
  var casts = List<Cast>()
  for station in 1..=rng.between(6, 20) {
    if is_ashore(point) or point.north.abs() > 76.0 { break }
    date = departure.plus_days(station) else panic("that's within the calendar")
    casts.push(lower(edit rng, cruise, station, point, date))
    heading += 0.08 * rng.normal()
    point = wrapped(point.east + 1.2 * heading.cos(), point.north + 0.9 * heading.sin())
  }

  casts
}

fn first_station(edit rng: Rng) -> Point {
  ground =
    grounds[rng.weighted(grounds.map(it => it.weight)) else panic("the weights are positive")]
  wrapped(
    ground.east + 2.0 * ground.spread * rng.normal(),
    ground.north + ground.spread * rng.normal(),
  )
}

fn wrapped(east: F64, north: F64) -> Point {
  Point { east: (east + 180.0).floor_mod(360.0) - 180.0, north }
}

fn lower(edit rng: Rng, cruise: Cruise, station: Int, point: Point, date: time.Date) -> Cast {
  is_cut_short = rng.chance(0.08)
  lowered_to = if is_cut_short { rng.between(150, cruise.target) } else { cruise.target }
  water = Water(point, date.month, rng.normal())
  var profiles = Map<Variable, Profile>()
  for variable in cruise.variables {
    // Nitrate comes from bottles, and a ship has only so many.
    spacing = if variable == :nitrate { 1.6 * cruise.spacing } else { cruise.spacing }
    var readings = measure(edit rng, water, variable, lowered_to, spacing)
    spoil(edit rng, edit readings, cruise.trouble)
    profiles[variable] = Profile(readings)
  }

  Cast {
    name: "{cruise.ship.first_bytes(3).upper_ascii()}{cruise.number}-{station.zero_pad(2)}",
    ship: cruise.ship,
    position: Position {
      latitude: (point.north * 100.0).to_int_clamped(-9000, 9000),
      longitude: (point.east * 100.0).to_int_clamped(-18_000, 17_999),
    },
    date,
    lowered_to,
    profiles,
  }
}

// Readings start at the surface, and get further apart on the way down.
fn measure(
  edit rng: Rng,
  water: Water,
  variable: Variable,
  bottom: Depth,
  spacing: F64,
) -> List<Reading> {
  var readings = List<Reading>(), depth: Depth = 0
  phase = tau * rng.float()
  loop {
    // Internal waves lift and lower the layers a little.
    layer = F64(depth) * (1.0 + 0.04 * (phase + F64(depth).sqrt()).sin())
    readings.push(Reading { depth, value: water.value(variable, layer), flag: :good })
    if depth == bottom { return readings }
    depth = min(bottom, depth + (spacing * (14.0 + 0.05 * layer)).to_int_clamped(1, deepest))
  }
}

fn spoil(edit rng: Rng, edit readings: List<Reading>, trouble: F64) {
  count = readings.size

  // A few readings spike.
  while rng.chance(0.2 + trouble) {
    at = rng.below(count)
    flag_all(edit readings[at..at + 1], :bad, 1.0 + 0.08 * rng.normal())
  }

  // A sensor fouls for a while.
  if rng.chance(trouble) {
    from = rng.below(count)
    flag_all(edit readings[from..min(count, from + rng.between(2, 7))], :suspect, 0.97)
  }

  // The last part of the record was never looked at.
  if rng.chance(trouble) { flag_all(edit readings[rng.below(count)..], :unchecked, 1.0) }

  // The logger drops out, and leaves nothing to flag.
  if rng.chance(trouble) {
    from = rng.below(count)
    readings.remove_range(from, min(count, from + rng.between(2, 6)))
  }
}

fn flag_all(edit readings: [Reading], flag: Flag, error: F64) {
  for edit reading in readings {
    reading.flag = flag
    reading.value *= error
  }
}
