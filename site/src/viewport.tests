test "a zoom keeps the place under the pointer there" {
  before = Viewport(180.0, 10.0, 4.0)
  expect before.zoomed(2.0, x: 100.0, y: 60.0).point_at(100.0, 60.0)
    == Point { east: 115.0, north: 40.0 }
}

test "panning goes round the world, and stops at a pole" {
  start = Viewport(180.0, 0.0, 4.0)
  expect start.panned(1440.0, 0.0) == start
  expect start.panned(0.0, 5000.0).y(90.0) == 0.0
}

test "the grid gets finer as the map zooms in" {
  expect Viewport(180.0, 0.0, 2.0).parallels() == [-60, -30, 0, 30, 60]
  expect Viewport(180.0, 0.0, 20.0).meridians() == [165, 170, 175, 180, 185, 190, 195]
}
