// A toy ocean. It has the right shapes, such as a mixed layer that deepens in winter and an oxygen
// minimum below it, but none of its numbers are measurements.
import math { tau }
import ./cast { Variable }
import ./land { Point }
import ./season { Month }

pub type Water {
  mixed_layer: F64,
  thermocline: F64,
  surface_temperature: F64,
  surface_salinity: F64,
  // How long the water has been away from the air, from 0 to 1.
  staleness: F64,
  oxygen_minimum_depth: F64,
}

// `eddy` is about -1 for a cold eddy, and about 1 for a warm one.
pub fn Water.new(point: Point, month: Month, eddy: F64) -> Water {
  latitude = point.north.abs()
  winter = (tau * (F64(month) - 2.0) / 12.0).cos() * point.north.sign()
  seasons = bell(latitude - 48.0, 22.0)
  Water {
    mixed_layer: (35.0 + 55.0 * seasons * (winter + 0.8)) * (0.2 * eddy).exp(),
    thermocline: (220.0 + 260.0 * bell(latitude - 35.0, 20.0)) * (0.1 * eddy).exp(),
    surface_temperature: max(
      -1.8,
      32.5 * bell(latitude, 48.0) - 3.5 - 3.5 * seasons * winter + 0.6 * eddy,
    ),
    surface_salinity: 34.0
      + 1.6 * bell(latitude - 24.0, 14.0)
      + 1.3 * near(point, -40.0, 40.0, 35.0)
      - 1.3 * near(point, -170.0, 48.0, 24.0)
      + 0.08 * eddy,
    staleness: (staleness_at(point) - 0.025 * eddy).clamp(0.05, 0.99),
    oxygen_minimum_depth: (420.0 + 560.0 * bell(latitude - 36.0, 18.0)) * (0.08 * eddy).exp(),
  }
}

fn bell(distance: F64, width: F64) -> F64 { (-(distance * distance) / (width * width)).exp() }

// This is 1 at the given place, and fades over `reach` degrees of latitude, or twice as many of
// longitude.
fn near(point: Point, east: F64, north: F64, reach: F64) -> F64 {
  eastward = (point.east - east + 180.0).floor_mod(360.0) - 180.0
  bell(eastward, 2.0 * reach) * bell(point.north - north, reach)
}

fn staleness_at(point: Point) -> F64 {
  north_pacific = near(point, -175.0, 42.0, 32.0)
  east_pacific = near(point, -90.0, 0.0, 22.0)
  arabian_sea = near(point, 70.0, 17.0, 16.0)
  labrador_sea = near(point, -40.0, 62.0, 24.0)
  0.42 + 0.5 * north_pacific + 0.52 * east_pacific + 0.6 * arabian_sea - 0.34 * labrador_sea
}

pub fn Water.value(self, variable: Variable, depth: F64) -> F64 {
  below = max(0.0, depth - @mixed_layer)
  match variable {
    :temperature => 1.8 + (@surface_temperature - 1.8) * (-below / @thermocline).exp()
    :salinity => 34.7
      + (@surface_salinity - 34.7) * (-below / 260.0).exp()
      - 0.45 * hump(below / (1.3 * @thermocline))
    :oxygen => (335.0 - 4.8 * @surface_temperature) * (1.0 - @used_up(below))
    :nitrate => {
      at_surface = max(0.2, 22.0 - 1.3 * @surface_temperature)
      at_surface + (47.0 - at_surface) * @used_up(below)
    }
  }
}

// The share of its oxygen that the water has lost. It recovers slowly under the minimum.
fn Water.used_up(self, below: F64) -> F64 {
  relative = below / @oxygen_minimum_depth
  @staleness * hump(if relative < 1.0 { relative } else { relative.sqrt() })
}

// This rises from 0 to a peak of 1 at x = 1, and then dies away.
fn hump(x: F64) -> F64 { x * (1.0 - x).exp() }
