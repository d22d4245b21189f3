// A region that's being dragged out on the map.
import ./land { Point }
import ./region { Region, width_between, wrap }

// Where a west and an east corner are at the same place, a press holds `both`.
pub type Side = west | east | both

pub data Corner { side: Side, is_north: Bool }

// The longitudes aren't wrapped, so a drag from 170 to 190 is 20° wide, and not 340°. A corner
// that's held was at `start`, and the opposite one is that of `base`, which may have changed since.
pub data Sketch { base: Region, held: Corner?, start: Point, pointer: Point }

// A press near the region's corners takes hold of the nearest. Any other starts a new region.
pub fn Sketch.new(pointer: Point, base: Region, reach: F64) -> Sketch {
  var held: Corner? = none, start = pointer, least_distance = reach
  for (side, east) in [(Side.west, base.west), (Side.east, base.east())] {
    for (is_north, north) in [(false, base.south), (true, base.north)] {
      place = Point { east: F64(east), north: F64(north) }.beside(pointer)
      if place.distance_to(pointer) <= least_distance {
        held = Corner { side: if has_both_edges_on(east, base) { :both } else { side }, is_north }
        (start, least_distance) = (place, place.distance_to(pointer))
      }
    }
  }

  Sketch { base, held, start, pointer }
}

// Only a region that goes all the way round has such a meridian.
fn has_both_edges_on(meridian: Int, region: Region) -> Bool {
  region.width == 360 and wrap(meridian) == region.west
}

// The corner that stays put. Of two at the same place, the one that's pulled inward is held.
fn Sketch.anchor(self) -> Point {
  corner = @held else return @start
  meridian = nearest(@start.east)
  (to_west, to_east) = (width_between(@base.west, meridian), width_between(meridian, @base.east()))

  // An edge that she had typed is entered during the drag, and can part two corners or bring them
  // together. So they count if they were at one place as she pressed, or if they are now.
  is_either = corner.side == :both or has_both_edges_on(meridian, @base)
  is_east = if is_either { @pointer.east < @start.east } else { corner.side == :east }
  Point {
    east: F64(if is_east { meridian - to_west } else { meridian + to_east }),
    north: F64(if corner.is_north { @base.south } else { @base.north }),
  }
}

// The edges snap to whole degrees, and are always at least one apart.
pub fn Sketch.region(self) -> Region {
  anchor = @anchor()
  west = nearest(min(anchor.east, @pointer.east))
  east = nearest(max(anchor.east, @pointer.east))
  south = nearest(min(anchor.north, @pointer.north)).clamp(-90, 89)
  north = nearest(max(anchor.north, @pointer.north)).clamp(south + 1, 90)
  Region { west: wrap(west), width: (east - west).clamp(1, 360), south, north }
}

fn nearest(degrees: F64) -> Int { degrees.round().to_int_clamped() }
