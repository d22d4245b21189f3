// The part of the world that the map shows. The map has no east or west edge: its longitudes run on
// past 180°, and are only wrapped when they go into a region.
import extra/gestures { Motion }
import ./land { Point }
import ./region { Region }

// The size of the map's drawing.
pub const width = 720.0
pub const height = 360.0

// Scales are in the drawing's units to a degree.
const least_scale = 2.0
const most_scale = 48.0

pub type Viewport { pub readonly center: Point, pub readonly scale: F64 }

// Returns the nearest view that shows nothing beyond a pole.
pub fn Viewport.new(east: F64, north: F64, wanted_scale: F64) -> Viewport {
  scale = wanted_scale.clamp(least_scale, most_scale)
  limit = 90.0 - height / 2.0 / scale
  Viewport {
    center: Point { east: east.floor_mod(360.0), north: north.clamp(-limit, limit) },
    scale,
  }
}

// Shows a region with some of its surroundings.
pub fn Viewport.around(box: Region) -> Viewport {
  scale = min(0.6 * width / F64(box.width), 0.5 * height / F64(box.north - box.south))
  Viewport(F64(box.west) + F64(box.width) / 2.0, F64(box.south + box.north) / 2.0, scale)
}

pub fn Viewport.x(self, east: F64) -> F64 { width / 2.0 + (east - @center.east) * @scale }

pub fn Viewport.y(self, north: F64) -> F64 { height / 2.0 - (north - @center.north) * @scale }

pub fn Viewport.point_at(self, x: F64, y: F64) -> Point {
  Point {
    east: @center.east + (x - width / 2.0) / @scale,
    north: @center.north - (y - height / 2.0) / @scale,
  }
}

fn Viewport.panned(self, dx: F64, dy: F64) -> Viewport {
  Viewport(@center.east - dx / @scale, @center.north + dy / @scale, @scale)
}

// What's at x and y stays there.
pub fn Viewport.zoomed(self, factor: F64, x: F64 = width / 2.0, y: F64 = height / 2.0) -> Viewport {
  fixed = @point_at(x, y)
  scale = (@scale * factor).clamp(least_scale, most_scale)
  Viewport(fixed.east - (x - width / 2.0) / scale, fixed.north + (y - height / 2.0) / scale, scale)
}

// Follows a drag, a pinch, the wheel or a key, on a map that's drawn this many pixels across.
pub fn Viewport.followed(self, motion: Motion, pixels_across: F64) -> Viewport {
  unit = width / pixels_across

  // The pan comes first, since a motion's x and y are where it ends.
  panned = @panned(motion.dx * unit, motion.dy * unit)
  panned.zoomed(motion.scale, x: motion.x * unit, y: motion.y * unit)
}

fn Viewport.grid_lines(self, low: F64, high: F64) -> List<Int> {
  step = [1, 2, 5, 10].first_where(degrees => F64(degrees) * @scale >= 45.0) else 30
  first = (low / F64(step)).floor().to_int_clamped() + 1
  end = (high / F64(step)).ceil().to_int_clamped()
  List.filled_by(end - first, i => (first + i) * step)
}

pub fn Viewport.meridians(self) -> List<Int> {
  @grid_lines(@point_at(0.0, 0.0).east, @point_at(width, 0.0).east)
}

pub fn Viewport.parallels(self) -> List<Int> {
  @grid_lines(@point_at(0.0, height).north, @point_at(0.0, 0.0).north)
}
