test "a zoom keeps the place under the pointer there" {
  before = Viewport(180.0, 10.0, 4.0)
  expect before.zoomed(2.0, x: 100.0, y: 60.0).point_at(100.0, 60.0)
    == Point { east: 115.0, north: 40.0 }
}

// The map is far enough in that no pole stops it.
test "any gesture carries the place that was under it along" (x: u8, y: u8, dx: i8, dy: i8) {
  (scale, pixels_across) = (each(0.5, 1.0, 1.1, 2.0), each(360.0, 720.0, 1080.0))
  motion = Motion { x: F64(x), y: F64(y), dx: F64(dx), dy: F64(dy), scale }
  unit = width / pixels_across
  before = Viewport(350.0, 10.0, 20.0)
  after = before.followed(motion, pixels_across)
  held = before.point_at((motion.x - motion.dx) * unit, (motion.y - motion.dy) * unit)
  expect after.point_at(motion.x * unit, motion.y * unit).distance_to(held) < 0.000_001
  expect after.scale == 20.0 * scale
}

test "panning goes round the world, and stops at a pole" {
  start = Viewport(180.0, 0.0, 4.0)
  expect start.panned(1440.0, 0.0) == start
  expect start.panned(0.0, 5000.0).y(90.0) == 0.0
}

test "the grid gets finer as the map zooms in" {
  expect Viewport(180.0, 0.0, 2.0).parallels() == [-60, -30, 0, 30, 60]
  expect Viewport(180.0, 0.0, 20.0).meridians() == [165, 170, 175, 180, 185, 190, 195]
}
