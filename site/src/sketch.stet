// A region that's being dragged out on the map.
import ./land { Point }
import ./region { Region, wrap }

// The longitudes aren't wrapped, so a drag from 170 to 190 is 20° wide, and not 340°.
pub data Sketch { anchor: Point, pointer: Point }

// A press near the region's corners takes hold of the nearest. Any other starts a new region.
pub fn Sketch.new(pointer: Point, current: Region, reach: F64) -> Sketch {
  width = F64(current.width)
  (south, north) = (F64(current.south), F64(current.north))
  var anchor = pointer, least_distance = reach
  for (edge, across) in [(F64(current.west), width), (F64(current.west) + width, -width)] {
    for (held, opposite) in [(south, north), (north, south)] {
      corner = Point { east: edge, north: held }.beside(pointer)
      if corner.distance_to(pointer) <= least_distance {
        anchor = Point { east: corner.east + across, north: opposite }
        least_distance = corner.distance_to(pointer)
      }
    }
  }

  Sketch { anchor, pointer }
}

// The edges snap to whole degrees, and are always at least one apart.
pub fn Sketch.region(self) -> Region {
  west = nearest(min(@anchor.east, @pointer.east))
  east = nearest(max(@anchor.east, @pointer.east))
  south = nearest(min(@anchor.north, @pointer.north)).clamp(-90, 89)
  north = nearest(max(@anchor.north, @pointer.north)).clamp(south + 1, 90)
  Region { west: wrap(west), width: (east - west).clamp(1, 360), south, north }
}

fn nearest(degrees: F64) -> Int { degrees.round().to_int_clamped() }
