// Rough outlines of the land, sketched by hand. They're for finding your way and for keeping the
// made-up ships afloat, and no rule depends on them.

// Each outline is a name, and then its corners as longitude,latitude. A blank line ends it.
const source: [u8] = embed "coasts.txt"

// In degrees. Siberia's outline runs on past 180°, so that it stays in one piece.
pub data Point { east: F64, north: F64 }

// Returns the same place, on whichever turn of the world is nearest to `other`.
pub fn Point.beside(self, other: Point) -> Point {
  Point { ..self, east: @east + 360.0 * ((other.east - @east) / 360.0).round() }
}

// This is in degrees on the flat map, the short way round.
pub fn Point.distance_to(self, other: Point) -> F64 {
  (@beside(other).east - other.east).hypot(@north - other.north)
}

pub const outlines: List<List<Point>> =
  source.utf8_lossy().split_text("\n\n").list().map(read_outline)

fn read_outline(block: Str) -> List<Point> {
  (_, some(corners)) = block.cut('\n') else panic("an outline has a name and corners")
  corners.words().list().map(word => read_point(word) else panic("a corner is two numbers"))
}

fn read_point(word: Str) -> Point? {
  (east, some(north)) = word.cut(',') else return none
  Point { east: try east.to_float(), north: try north.to_float() }
}

pub fn is_ashore(point: Point) -> Bool {
  once_round = Point { ..point, east: point.east + 360.0 }
  outlines.any(outline => surrounds(outline, point) or surrounds(outline, once_round))
}

// A point is inside if a line going east from it crosses the outline an odd number of times.
fn surrounds(outline: [Point], point: Point) -> Bool {
  var is_inside = false
  for i, from in outline {
    to = outline[if i == 0 { outline.size - 1 } else { i - 1 }]
    if (from.north > point.north) == (to.north > point.north) { continue }
    share = (point.north - from.north) / (to.north - from.north)
    if point.east < from.east + share * (to.east - from.east) { is_inside = not is_inside }
  }

  is_inside
}
