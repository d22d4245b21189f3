// Places on the globe, and the boxes that are drawn round them.

// Positions are in hundredths of a degree, so that a cast on an edge is exactly on it.
pub const per_degree = 100

// The date line has only one spelling, which is 180°W.
pub data Position { latitude: Int, longitude: Int }
  where -9000 <= latitude <= 9000 and -18_000 <= longitude < 18_000

pub fn Position.degrees_north(self) -> F64 { F64(@latitude) / F64(per_degree) }

pub fn Position.degrees_east(self) -> F64 { F64(@longitude) / F64(per_degree) }

pub type Latitude = Int where -90 <= it <= 90
pub type Longitude = Int where -180 <= it <= 180

// A region runs eastward from its west edge. It has a width and not an east edge, so one that
// crosses the date line is no special case. All four are in whole degrees.
pub data Region { west: Longitude, width: Int, south: Latitude, north: Latitude }
  where west < 180 and 1 <= width <= 360 and south < north

// Gives the usual name of a longitude that has run past the date line.
pub fn wrap(longitude: Int) -> Longitude { (longitude + 180).floor_mod(360) - 180 }

// The degrees from one meridian east to another. To the same one, it's all the way round.
pub fn width_between(from: Int, to: Int) -> Int { (to - from - 1).floor_mod(360) + 1 }

// If the west and east edges are the same meridian, the region goes all the way round.
pub fn Region.between(
  west: Longitude,
  east: Longitude,
  south: Latitude,
  north: Latitude,
) -> Region? {
  claim (result is none) == (south >= north)
  claim if result is some(region) {
    region.west == wrap(west)
      and wrap(region.east()) == wrap(east)
      and region.south == south
      and region.north == north
  }

  if south >= north { return none }
  Region { west: wrap(west), width: width_between(west, east), south, north }
}

pub fn Region.crosses_date_line(self) -> Bool { @west + @width > 180 }

pub fn Region.east(self) -> Longitude {
  if @crosses_date_line() { @west + @width - 360 } else { @west + @width }
}

// The rule as a navigator would give it, by the two edges and with no wrapping arithmetic.
pub spec fn Region.encloses(self, place: Position) -> Bool {
  (west, east) = (@west * per_degree, @east() * per_degree)
  is_between_meridians = if west < east {
    west <= place.longitude <= east or (east == 18_000 and place.longitude == -18_000)
  } else {
    place.longitude >= west or place.longitude <= east
  }

  is_between_meridians and @south * per_degree <= place.latitude <= @north * per_degree
}

// A region includes its edges.
pub fn Region.has(self, place: Position) -> Bool {
  claim result == @encloses(place)

  eastward = (place.longitude - @west * per_degree).floor_mod(360 * per_degree)
  eastward <= @width * per_degree and @south * per_degree <= place.latitude <= @north * per_degree
}

// This goes by the edges as she types them, so it doesn't rely on a region's own `west` or `east`.
pub proof fn typed_edges_are_the_edges(
  west: Longitude,
  east: Longitude,
  south: Latitude,
  north: Latitude,
  place: Position,
) {
  spec width = (east - west).floor_mod(360)
  spec is_inside = south * 100 <= place.latitude <= north * 100
    and (width == 0 or (place.longitude - west * 100).floor_mod(36_000) <= width * 100)
  claim if Region.between(west, east, south, north) is some(region) {
    region.has(place) == is_inside
  }
}

// Turn the globe by any number of degrees, and a region still has the same places. So it makes no
// difference where the date line falls.
pub proof fn date_line_is_not_special(
  region: Region,
  place: Position,
  turned_region: Region,
  turned_place: Position,
  degrees: Int,
) {
  require 0 <= degrees < 360
  require turned_region.west == (region.west + degrees + 180).floor_mod(360) - 180
  require turned_region == Region { ..region, west: turned_region.west }
  require turned_place.longitude
    == (place.longitude + degrees * per_degree + 18_000).floor_mod(36_000) - 18_000
  require turned_place.latitude == place.latitude
  claim turned_region.has(turned_place) == region.has(place)
}
